// A file's text, split into a header and rows. Nothing here asks whether a cell is a number.
import csv
import ./row { Row, cells_of, check_no_row_is_left, spells, text_after }

pub const byte_order_mark = "\u{feff}"

pub type RawTable {
  pub readonly separator: csv.Separator,
  pub readonly is_plain: Bool,  // Whether a quote is an ordinary character, and not CSV's quoting.
  pub readonly header: Row,  // It has no cells if nothing could be read.
  pub readonly rows: List<Row>,  // Those below the header.
  pub readonly lines: List<Size>,  // The line that each of those starts on.
  pub readonly error: csv.ParseError?,  // What stopped the reading after these rows.
}
  claim @lines.size == @rows.size and (@header.cells.size > 0 or @rows.size == 0)
  claim @is_plain or @header.cells.size == 0 or @header.is_valid_csv(@separator)
  claim @is_plain or every row in @rows { row.is_valid_csv(@separator) }

pub spec fn RawTable.header_and_rows(self) -> [Row] {
  if @header.cells.size == 0 { [] } else { [@header] + @rows }
}

pub spec fn RawTable.cells(self) -> [List<Text>] {
  claim (result.size > 0) == (@header.cells.size > 0)
  claim if result.size > 0 {
    result[0] == @header.cells and result[1..] == cells_of(@rows)
  }

  cells_of(@header_and_rows())
}

// The cells of a file, as the csv library defines them, with none of this program's code.
pub spec fn cells_in(text: [u8], separator: u8) -> [List<List<u8>>] {
  csv.table_of(csv.without_bom(text, true), separator)
}

// The lines of a file, apart from the blank ones.
spec fn lines_in(text: Str) -> [Str] { text.lines().filter(line => line.size > 0) }

// Whether this table is those lines, each divided at its tabs.
pub spec fn are_lines_of(table: [List<Text>], text: Str) -> Bool {
  table.size == lines_in(text).size
    and every at, line in lines_in(text) { table[at] == line.parts('\t') }
}

pub spec fn has_no_lone_cr(text: Str) -> Bool {
  every line in text.lines() { not line.has('\r') }
}

// Whether these are all of the text's rows, in order, and nothing else. Each has to have the right
// cells, and also to give back its own line, quotes and all.
pub spec fn are_rows_of(rows: [Row], text: Str, separator: u8, is_plain: Bool) -> Bool {
  opaque

  if is_plain {
    are_lines_of(cells_of(rows), text)
      and every at, row in rows { row.spelling(separator) == lines_in(text)[at] }
  } else {
    csv.has_same_cells(cells_of(rows), cells_in(text, separator))
      and spells(csv.without_bom(text, true), rows, separator)
  }
}

pub spec fn RawTable.is_read_from(self, text: Str) -> Bool {
  are_rows_of(@header_and_rows(), text, @separator, @is_plain)
}

// Whether it's what `split` makes of the text, with its separator.
pub spec fn RawTable.is_split_of(self, text: Str) -> Bool {
  (RawTable.split(text, @separator) returns _) and identical(self, RawTable.split(text, @separator))
}

// A table with tabs is plain throughout if any of its quotes breaks CSV's rules.
pub fn RawTable.split(text: Str, separator: csv.Separator) -> RawTable {
  claim result.separator == separator
  claim if result.error is none { result.is_read_from(text) }

  // It's only plain if it has tabs and isn't valid CSV.
  claim if csv.rows(text, separator) returns table {
    result.error is none and not result.is_plain and result.cells() == table
  } else if result.error is none {
    result.is_plain and separator == '\t'
  }

  claim if separator == '\t' and (csv.rows(text, '\t') fails _) and has_no_lone_cr(text) {
    result.error is none and every table: List<List<Text>> {
      if are_lines_of(table, text) { table == result.cells() }
    }
  }

  as_csv = split_as_csv(text, separator)
  if separator != '\t' { return as_csv }
  error = as_csv.error else return as_csv
  plain = split_plainly(text)

  // A lone CR stops both readings, and says nothing against the quotes before it.
  if plain.error is not none and error.kind is :bare_cr { as_csv } else { plain }
}

fn split_as_csv(text: Str, separator: csv.Separator) -> RawTable {
  claim result.separator == separator and not result.is_plain
  claim if csv.rows(text, separator) returns table {
    result.error is none and result.cells() == table
  } else {
    result.error is not none
  }

  claim if result.error is none { result.is_read_from(text) }

  var reader = csv.reader(text, separator), rest = text.trim_prefix(byte_order_mark)
  var rows = List<Row>(), lines = List<Size>()
  spec limit = reader.max_cells
  loop {
    spec body = csv.without_bom(text, true)
    spec whole = cells_in(text, separator)

    invariant not reader.has_failed() and reader.names.size == 0 and reader.max_cells == limit
    invariant csv.is_table(body, separator, limit)
      == csv.is_table(reader.remaining(), separator, limit)

    invariant csv.has_same_cells(cells_of(rows), whole[..rows.size])
    invariant whole[rows.size..] == csv.table_of(reader.remaining(), separator)
    invariant text_after(rows, body, separator) == rest.bytes

    has_row = reader.next() catch error {
      return RawTable.of(separator, is_plain: false, rows: rows, lines: lines, error: error)
    }

    if not has_row {
      check_no_row_is_left(rest)
      return RawTable.of(separator, is_plain: false, rows: rows, lines: lines)
    }

    rows.push(Row.read(edit rest, reader.row, separator))
    lines.push(reader.line)
  }
}

fn split_plainly(text: Str) -> RawTable {
  claim result.separator == '\t' and result.is_plain
  claim (result.error is none) == has_no_lone_cr(text)
  claim if result.error is none { result.is_read_from(text) }

  var rows = List<Row>(), lines = List<Size>()
  for at, line in text.lines() {
    spec done = text.lines()[..at].filter(each => each.size > 0)

    invariant rows.size == done.size and every k, each in done {
      rows[k].cells == each.parts('\t') and rows[k].spelling('\t') == each
    }

    if line.has('\r') {
      error = csv.ParseError { line: at + 1, kind: :bare_cr }
      return RawTable.of('\t', is_plain: true, rows: rows, lines: lines, error: error)
    }

    if line.is_empty() { continue }
    rows.push(Row.divided_at_tabs(line))
    lines.push(at + 1)
  }

  RawTable.of('\t', is_plain: true, rows: rows, lines: lines)
}

// The first of these rows becomes the header.
fn RawTable.of(
  separator: csv.Separator,
  is_plain: Bool,
  take rows: List<Row>,
  take lines: List<Size>,
  error: csv.ParseError? = none,
) -> RawTable {
  proved require lines.size == rows.size and every row in rows { row.cells.size > 0 }
  proved require is_plain or every row in rows { row.is_valid_csv(separator) }
  claim result.header_and_rows() == old rows
  claim result.separator == separator and result.is_plain == is_plain and result.error == error

  if rows.is_empty() {
    return RawTable {
      separator,
      is_plain,
      header: Row { cells: [], quoted: [] },
      rows,
      lines,
      error,
    }
  }

  header = rows.remove(0)
  lines.remove(0)
  RawTable { separator, is_plain, header, rows, lines, error }
}

pub fn RawTable.into_header_and_rows(take self) -> (Row, List<Row>) { (@header, @rows) }

// Whether it has neither of the forms that only a table with tabs may have.
pub fn RawTable.is_ordinary(self) -> Bool { not @is_plain and not @has_short_header() }

// R's write.table puts no cell above the labels. That's only allowed with tabs, since the extra
// cell in a row such as a,1,5 may come from a decimal comma.
pub fn RawTable.has_short_header(self) -> Bool {
  @separator == '\t'
    and 2 * @rows.count(row => row.cells.size == @header.cells.size + 1) > @rows.size
}

// How many cells each row below the header should have.
pub fn RawTable.width(self) -> Size {
  if @has_short_header() { @header.cells.size + 1 } else { @header.cells.size }
}
