// The biologist's table: a header, and then rows that each have a label and some measurements.
part proofs/sheet

import csv
import ./ambiguity { is_ambiguous }
import ./blame
import ./measurements {
  are_good_rows, are_read_from, exact_text, is_heat_map, is_r_heat_map, values_in,
}
import ./method { Method }
import ./mistakes { Mistake }
import ./raw_table { RawTable, are_lines_of, are_rows_of, byte_order_mark, has_no_lone_cr }
import ./row { Row, cells_of, check_needs_no_quotes }
import ./separators { has_reading_without_tabs }

pub type Sheet {
  pub readonly separator: csv.Separator,
  pub readonly is_plain: Bool,             // Whether its quotes were read as ordinary characters.
  pub readonly has_byte_order_mark: Bool,  // Without it, Excel would garble a label such as TNF-α.
  pub readonly header: Row,
  pub readonly rows: List<Row>,          // Those below the header.
  pub readonly values: List<List<F64>>,  // The numbers in each of those rows.
}
  claim @rows.size == @values.size and @header.cells.size >= 1
  claim every at, row in @rows {
    row.cells.size >= 2
      and row.cells.size == @rows[0].cells.size
      and are_read_from(@values[at], row.cells)
  }

  claim every row in @rows {
    row.cells.size == @header.cells.size
      or @separator == '\t' and row.cells.size == @header.cells.size + 1
  }

  // This is what lets the rows be saved in any order, and still be read back.
  claim @is_plain
    or @header.is_valid_csv(@separator) and every row in @rows { row.is_valid_csv(@separator) }

spec fn Sheet.header_and_rows(self) -> [Row] { [@header] + @rows }

// Whether this has the text's header and every one of its rows, in order, and nothing else.
pub spec fn Sheet.is_read_from(self, text: Str) -> Bool {
  @has_byte_order_mark == text.starts_with(byte_order_mark)
    and are_rows_of(@header_and_rows(), text, @separator, @is_plain)
}

// Whether the method can compare these rows.
pub spec fn Sheet.suits(self, method: Method) -> Bool {
  every row in @values {
    (row.size >= 2 or not method.scale) and (not method.log2 or every value in row { value >= 0.0 })
  }
}

pub fn Sheet.parse(text: Str, method: Method = Method {}) -> Sheet {
  // A TSV file is split at its tabs, whatever its labels and its header hold.
  claim if csv.rows(text, '\t') returns table and is_heat_map(table, method) {
    succeeds and result.separator == '\t'
  }

  // So is one with R's header, unless it also reads with another separator.
  claim if csv.rows(text, '\t') returns table
      and is_r_heat_map(table, method)
      and not has_reading_without_tabs(text) {
    succeeds and result.separator == '\t'
  }

  // So is one whose quotes break CSV's rules, wherever they are.
  claim if (csv.rows(text, '\t') fails _)
      and not has_reading_without_tabs(text)
      and has_no_lone_cr(text) {
    every table: List<List<Text>> {
      if are_lines_of(table, text)
          and (is_heat_map(table, method) or is_r_heat_map(table, method)) {
        succeeds and result.separator == '\t' and cells_of(result.header_and_rows()) == table
      }
    }
  }

  // Any other good table is accepted, unless it's ambiguous.
  spec chosen = split(text)
  claim if csv.rows(text, chosen.separator) returns table and is_heat_map(table, method) {
    chosen.is_read_from(text)
      and (succeeds or is_ambiguous(chosen.header, chosen.rows, chosen.separator))
  }

  // A file with another separator is never taken for R's or a plain one because it holds tabs.
  claim if succeeds and has_reading_without_tabs(text) {
    result.header.cells.size == result.rows[0].cells.size and not result.is_plain
  }

  claim if succeeds {
    result.is_plain == RawTable.split(text, chosen.separator).is_plain
  }

  claim if succeeds {
    result.is_read_from(text) and result.separator == chosen.separator
  }

  claim if succeeds { result.suits(method) }

  // No table is accepted that may have been meant for another separator.
  claim if succeeds {
    not is_ambiguous(result.header, result.rows, result.separator)
  }

  raw = split(text)

  // A good table with tabs has a number at the end of each row, which is what gets the tab chosen.
  proof good_table_has_good_rows(RawTable.split(text, '\t'), method)
  proof good_table_has_good_rows(raw, method)

  values = values_in(raw, method)
  proof good_rows_make_sheet(raw, method)
  (separator, is_plain) = (raw.separator, raw.is_plain)
  (header, rows) = raw.into_header_and_rows()
  if ambiguity.rival(header, rows, separator) is some(other) {
    fail Mistake.ambiguous(separator, other, mistake_with(other, text, method))
  }

  has_byte_order_mark = text.starts_with(byte_order_mark)
  Sheet { separator, is_plain, has_byte_order_mark, header, rows, values }
}

// The text as split at the separator that suits it, or else at the one whose mistake is reported.
fn split(text: Str) -> RawTable {
  claim result.is_split_of(text)

  separators.split(text) else blame.furthest_split(text)
}

// The first mistake in the table if it's split at this other separator.
fn mistake_with(rival: csv.Separator, text: Str, method: Method) -> Mistake {
  _ = values_in(RawTable.split(text, rival), method) catch mistake { return mistake }
  panic("a rival leaves the chosen separator in a cell that should be a number")
}

pub fn Sheet.label(self, row: Int) -> Str { @rows[row].cells[0] }

// Whether this differs from the other table in nothing but its numbers, which have no quotes.
pub spec fn Sheet.has_form_of(self, other: Sheet) -> Bool {
  @separator == other.separator
    and @is_plain == other.is_plain
    and @has_byte_order_mark == other.has_byte_order_mark
    and @header == other.header
    and @rows.size == other.rows.size
    and every at, row in @rows { has_label_of(row, other.rows[at]) }
}

// Whether the row has the other's width, and its label with its quotes, but no other quotes.
spec fn has_label_of(row: Row, other: Row) -> Bool {
  row.cells.size == other.cells.size
    and row.cells.size > 0
    and row.cells[0] == other.cells[0]
    and row.quoted[0] == other.quoted[0]
    and not row.quoted[1..].has(true)
}

// The same table with other numbers in it.
pub fn Sheet.with_values(self, take values: List<List<F64>>) -> Sheet {
  require values.size == @values.size, every at, row in values { row.size == @values[at].size }
  claim result.has_form_of(self) and identical(result.values, old values)

  Sheet {
    separator: @separator,
    is_plain: @is_plain,
    has_byte_order_mark: @has_byte_order_mark,
    header: @header,
    rows: List.filled_by(@rows.size, at => row_with_values(@rows[at], values[at], @separator)),
    values,
  }
}

fn row_with_values(row: Row, values: [F64], separator: csv.Separator) -> Row {
  proved require row.cells.size == values.size + 1
  claim are_read_from(values, result.cells) and has_label_of(result, row)
  claim if row.is_valid_csv(separator) and values.size > 0 { result.is_valid_csv(separator) }

  var cells: List<Text> = [row.cells[0]]
  for value in values {
    text = exact_text(value)
    check_needs_no_quotes(text, separator)
    cells.push(text)
  }

  Row { quoted: List.filled_by(cells.size, column => column == 0 and row.quoted[0]), cells }
}
