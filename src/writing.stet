// The text of a table's file, with its rows in a new order.
part proofs/writing

import csv
import ./raw_table { byte_order_mark, cells_in }
import ./row { Row, cells_of, line_reads_back, mark_comes_from_first_cell, reads_in_turn }
import ./sheet { Sheet }
import ./strict_csv { Reading }

// What comes before the header. A header that itself begins with a byte-order mark came after a
// blank line, without which a reader would take that mark for the file's.
fn opening(sheet: Sheet) -> Str {
  claim (result == byte_order_mark) == sheet.has_byte_order_mark
  claim sheet.has_byte_order_mark
    or result == ""
    or result == "\n" and not sheet.is_plain and sheet.header.cells[0].starts_with(byte_order_mark)

  if sheet.has_byte_order_mark { return byte_order_mark }
  if sheet.is_plain or sheet.header.quoted[0] { return "" }
  if sheet.header.cells[0].starts_with(byte_order_mark) { "\n" } else { "" }
}

spec fn lines_of(rows: [Row], separator: u8) -> [u8] {
  rows.flat_map(row => row.spelling(separator) + "\n")
}

// The header, and then the rows in this order.
spec fn saved_rows(sheet: Sheet, order: [Int]) -> [Row] {
  require every row in order { 0 <= row < sheet.rows.size }

  [sheet.header] + order.map(row => sheet.rows[row])
}

// Whether this text is the header's line and then these rows' lines. Unless the table is plain, a
// strict CSV reader also has to accept it, and find just their cells in it.
pub spec fn is_saved_as(sheet: Sheet, text: [u8], order: [Int]) -> Bool {
  if not every row in order { 0 <= row < sheet.rows.size } { return false }
  rows = saved_rows(sheet, order)
  text == opening(sheet) + lines_of(rows, sheet.separator)
    and (sheet.is_plain
      or strict_csv.table_in(text, sheet.separator) is some(found)
        and csv.has_same_cells(cells_of(rows), found))
}

pub fn text_in_order(sheet: Sheet, order: [Int]) -> Text {
  // No caller can lose or repeat a row, and each row is written from the cells that were read.
  proved require is_permutation(order, range_list(0, sheet.values.size))
  claim is_saved_as(sheet, result, order) by { text_reads_back(sheet, order) }

  // The csv library's reader finds the same cells.
  tested claim sheet.is_plain
    or csv.has_same_cells(cells_of(saved_rows(sheet, order)), cells_in(result, sheet.separator))

  var text = ""
  text.add(opening(sheet))
  add_line(edit text, sheet.header, sheet.separator)
  for at, row in order {
    invariant text == opening(sheet) + lines_of(saved_rows(sheet, order[..at]), sheet.separator)

    add_line(edit text, sheet.rows[row], sheet.separator)
  }

  text
}

fn add_line(edit text: Text, row: Row, separator: csv.Separator) {
  row.add_to(edit text, separator)
  text.add("\n")
}

pub fn extension(sheet: Sheet) -> Str {
  if sheet.separator == '\t' { "tsv" } else { "csv" }
}
