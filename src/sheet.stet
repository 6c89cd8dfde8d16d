// The biologist's table: a header, and then rows that each have a label and some measurements.
import csv
import ./ambiguity { is_ambiguous }
import ./blame
import ./measurements {
  are_read_from, exact_text, has_rows_of, is_heat_map, is_r_heat_map, values_in,
}
import ./method { Method }
import ./mistakes { Mistake }
import ./quoting { spelled_row, spells }
import ./raw_table { RawTable, are_lines_of, cells_in, has_no_lone_cr, lines_in }
import ./separators { has_reading_without_tabs }

const byte_order_mark = "\u{feff}"

pub type Sheet {
  separator: csv.Separator,
  pub readonly is_plain: Bool,  // If so, no quote was removed from a cell, and none may be added.
  has_byte_order_mark: Bool,    // Without its mark, Excel would garble a label such as TNF-α.
  header: List<Text>,
  // Cells are written back from this text, so 1.50 stays 1.50.
  pub readonly rows: List<List<Text>>,
  quoted: List<List<Bool>>,  // Which cells came in CSV's quotes. The first list is the header's.
  pub readonly values: List<List<F64>>,
}
  claim @rows.size == @values.size and @header.size >= 1
  claim every at, cells in @rows {
    cells.size >= 2 and cells.size == @rows[0].size and are_read_from(@values[at], cells)
  }

  claim every cells in @rows {
    cells.size == @header.size or @separator == '\t' and cells.size == @header.size + 1
  }

  claim @quoted.size == @rows.size + 1 and @quoted[0].size == @header.size
  claim every at, cells in @rows { @quoted[at + 1].size == cells.size }

// Whether this has the text's header and every one of its rows, in order, and nothing else. Each of
// them also gives back its own line, quotes and all.
pub spec fn Sheet.is_read_from(self, text: Str) -> Bool {
  @has_byte_order_mark == text.starts_with(byte_order_mark)
    and if @is_plain {
      are_lines_of([@header] + @rows, text)
        and every at, cells in [@header] + @rows { @line(cells, []) == lines_in(text)[at] + "\n" }
    } else {
      csv.has_same_cells([@header] + @rows, cells_in(text, @separator))
        and spells(csv.without_bom(text, true), [@header] + @rows, @quoted, @separator)
    }
}

// Whether the method can compare these rows.
pub spec fn Sheet.suits(self, method: Method) -> Bool {
  every row in @values {
    (row.size >= 2 or not method.scale) and (not method.log2 or every value in row { value >= 0.0 })
  }
}

pub fn Sheet.parse(text: Str, method: Method = Method {}) -> Sheet {
  // A TSV file is split at its tabs, whatever its labels and its header hold.
  claim if csv.rows(text, '\t') returns table and is_heat_map(table, method) {
    succeeds and result.separator == '\t'
  }

  // So is one with R's header, unless it also reads with another separator.
  claim if csv.rows(text, '\t') returns table
      and is_r_heat_map(table, method)
      and not has_reading_without_tabs(text) {
    succeeds and result.separator == '\t'
  }

  // So is one whose quotes break CSV's rules, wherever they are.
  claim if (csv.rows(text, '\t') fails _)
      and not has_reading_without_tabs(text)
      and has_no_lone_cr(text) {
    every table: List<List<Text>> {
      if are_lines_of(table, text)
          and (is_heat_map(table, method) or is_r_heat_map(table, method)) {
        succeeds and result.separator == '\t' and [result.header] + result.rows == table
      }
    }
  }

  // Any other good table is accepted, unless it's ambiguous.
  claim if csv.rows(text, split(text).separator) returns table and is_heat_map(table, method) {
    succeeds or any flags: List<List<Bool>> {
      spells(csv.without_bom(text, true), table, flags, split(text).separator)
        and is_ambiguous(table, flags, split(text).separator)
    }
  }

  // A file with another separator is never taken for R's or a plain one because it holds tabs.
  claim if succeeds and has_reading_without_tabs(text) {
    result.header.size == result.rows[0].size and not result.is_plain
  }

  claim if succeeds {
    result.is_plain == RawTable.split(text, split(text).separator).is_plain
  }

  claim if succeeds {
    result.is_read_from(text) and result.separator == split(text).separator
  }

  claim if succeeds { result.suits(method) }

  // No table is accepted that may have been meant for another separator.
  claim if succeeds {
    not is_ambiguous([result.header] + result.rows, result.quoted, result.separator)
  }

  raw = split(text)

  // A good table with tabs has a number at the end of each row, which is what gets the tab chosen.
  spec tabbed = RawTable.split(text, '\t')
  spec is_good = tabbed.error is none
    and (is_heat_map(tabbed.rows, method) or is_r_heat_map(tabbed.rows, method))
  prove if is_good { has_rows_of(tabbed.rows, tabbed.width(), method) }
  prove if is_good { separators.ends_in_numbers_at(tabbed.rows, tabbed.width()) }
  prove if is_good and not has_reading_without_tabs(text) { split(text).separator == '\t' }

  values = values_in(raw, method)
  has_byte_order_mark = text.starts_with(byte_order_mark)
  (separator, is_plain) = (raw.separator, raw.is_plain)
  var rows = raw.into_rows()
  quoted = if is_plain {
    rows.map(cells => List.filled(cells.size, false))
  } else {
    quoting.find(text.trim_prefix(byte_order_mark), rows, separator)
  }

  if ambiguity.rival(rows, quoted, separator) is some(other) {
    fail Mistake.ambiguous(separator, other, mistake_with(other, text, method))
  }

  spec all_rows = rows
  header = rows.remove(0)
  prove [header] + rows == all_rows
  Sheet { separator, is_plain, has_byte_order_mark, header, rows, quoted, values }
}

fn split(text: Str) -> RawTable { separators.split(text) else blame.furthest_split(text) }

// The first mistake in the table if it's split at this other separator.
fn mistake_with(rival: csv.Separator, text: Str, method: Method) -> Mistake {
  _ = values_in(RawTable.split(text, rival), method) catch mistake { return mistake }
  panic("a rival leaves the chosen separator in a cell that should be a number")
}

pub fn Sheet.label(self, row: Int) -> Str { @rows[row][0] }

// Whether this differs from the other table in nothing but its numbers, which have no quotes.
pub spec fn Sheet.has_form_of(self, other: Sheet) -> Bool {
  @separator == other.separator
    and @is_plain == other.is_plain
    and @has_byte_order_mark == other.has_byte_order_mark
    and @header == other.header
    and @quoted[0] == other.quoted[0]
    and @rows.size == other.rows.size
    and every at, cells in @rows {
      cells.size == other.rows[at].size
        and cells[0] == other.rows[at][0]
        and @quoted[at + 1][0] == other.quoted[at + 1][0]
        and not @quoted[at + 1][1..].has(true)
    }
}

// The same table with other numbers in it.
pub fn Sheet.with_values(self, take values: List<List<F64>>) -> Sheet {
  require values.size == @values.size, every at, row in values { row.size == @values[at].size }
  claim result.has_form_of(self) and identical(result.values, old values)

  rows = List.filled_by(@rows.size, at => cells_of(@rows[at][0], values[at]))
  quoted = List.filled_by(@quoted.size, at => {
    List.filled_by(@quoted[at].size, column => @quoted[at][column] and (at == 0 or column == 0))
  })

  Sheet {
    separator: @separator,
    is_plain: @is_plain,
    has_byte_order_mark: @has_byte_order_mark,
    header: @header,
    rows,
    quoted,
    values,
  }
}

fn cells_of(label: Str, values: [F64]) -> List<Text> {
  claim are_read_from(values, result) and result[0] == label

  var cells: List<Text> = [label]
  for value in values { cells.push(exact_text(value)) }
  cells
}

// A row of cells as a line of the file.
spec fn Sheet.line(self, cells: [Text], quoted: [Bool]) -> [u8] {
  if @is_plain { return cells.join("\t") + "\n" }
  spelled_row(cells, quoted, @separator) + "\n"
}

// What comes before the header. A header that itself begins with a byte-order mark came after a
// blank line, without which a reader would take that mark for the file's.
fn Sheet.opening(self) -> Str {
  claim (result == byte_order_mark) == @has_byte_order_mark
  claim @has_byte_order_mark
    or result == ""
    or result == "\n" and not @is_plain and @header[0].starts_with(byte_order_mark)

  if @has_byte_order_mark { return byte_order_mark }
  if @is_plain or @quoted[0][0] or not @header[0].starts_with(byte_order_mark) { "" } else { "\n" }
}

spec fn Sheet.first_line(self) -> [u8] { @opening() + @line(@header, @quoted[0]) }

spec fn Sheet.lines(self, order: [Int]) -> [u8] {
  order.flat_map(row => {
    if @rows.get(row) is some(cells) { @line(cells, @quoted[row + 1]) } else { [] }
  })
}

// Whether this text is the header's line and then these rows' lines. Unless the table is plain, a
// CSV reader also has to find just their cells in it.
pub spec fn Sheet.is_reordered_in(self, text: [u8], order: [Int]) -> Bool {
  text == @first_line() + @lines(order)
    and (@is_plain or csv.has_same_cells([@header] + @rows_in(order), cells_in(text, @separator)))
}

spec fn Sheet.rows_in(self, order: [Int]) -> [List<Text>] {
  order.map(row => @rows.get(row) else [])
}

pub fn Sheet.text_in_order(self, order: [Int]) -> Text {
  // No caller can lose or repeat a row, and each row is written from the cells that were read.
  proved require is_permutation(order, range_list(0, @values.size))
  claim @is_reordered_in(result, order)

  var text = ""
  text.add(@opening())
  @add_line(edit text, @header, @quoted[0])
  for at, row in order {
    invariant text == @first_line() + @lines(order[..at])

    @add_line(edit text, @rows[row], @quoted[row + 1])
  }

  if not @is_plain { @check_reads_back(text, order) }
  text
}

fn Sheet.add_line(self, edit text: Text, cells: [Text], quoted: [Bool]) {
  claim text == old text + @line(cells, quoted)

  if @is_plain {
    text.add(cells.join("\t"))
  } else {
    quoting.add_row(edit text, cells, quoted, @separator)
  }

  text.add("\n")
}

// The csv library only proves this of the rows that it writes itself. They're read one at a time,
// since a second copy of a wide table would take much memory.
fn Sheet.check_reads_back(self, text: Str, order: [Int]) {
  claim csv.has_same_cells([@header] + @rows_in(order), cells_in(text, @separator))

  spec expected = [@header] + @rows_in(order)
  spec whole = cells_in(text, @separator)
  var reader = csv.reader(text, @separator)
  for at in 0..order.size + 1 {
    invariant at <= whole.size and csv.has_same_cells(expected[..at], whole[..at])
    invariant whole[at..] == csv.table_of(reader.remaining(), @separator)

    cells = if at == 0 { @header } else { @rows[order[at - 1]] }
    if not has_next_row(edit reader) or reader.row != cells { panic("a saved row reads back") }
  }

  if has_next_row(edit reader) { panic("a saved table has no other rows") }
}

fn has_next_row(edit reader: csv.Reader) -> Bool {
  reader.next() catch _ { panic("a saved table is valid CSV") }
}

pub fn Sheet.extension(self) -> Str {
  if @separator == '\t' { "tsv" } else { "csv" }
}
