// The text of a table's file, with its rows in a new order.
import csv
import ./raw_table { byte_order_mark, cells_in }
import ./row { Row, cells_of }
import ./sheet { Sheet }

// What comes before the header. A header that itself begins with a byte-order mark came after a
// blank line, without which a reader would take that mark for the file's.
fn opening(sheet: Sheet) -> Str {
  claim (result == byte_order_mark) == sheet.has_byte_order_mark
  claim sheet.has_byte_order_mark
    or result == ""
    or result == "\n" and not sheet.is_plain and sheet.header.cells[0].starts_with(byte_order_mark)

  if sheet.has_byte_order_mark { return byte_order_mark }
  if sheet.is_plain or sheet.header.quoted[0] { return "" }
  if sheet.header.cells[0].starts_with(byte_order_mark) { "\n" } else { "" }
}

spec fn lines_of(rows: [Row], separator: u8) -> [u8] {
  rows.flat_map(row => row.spelling(separator) + "\n")
}

// The header, and then the rows in this order.
spec fn saved_rows(sheet: Sheet, order: [Int]) -> [Row] {
  require every row in order { 0 <= row < sheet.rows.size }

  [sheet.header] + order.map(row => sheet.rows[row])
}

// Whether this text is the header's line and then these rows' lines. Unless the table is plain, a
// CSV reader also has to find just their cells in it.
pub spec fn is_saved_as(sheet: Sheet, text: [u8], order: [Int]) -> Bool {
  (every row in order { 0 <= row < sheet.rows.size })
    and text == opening(sheet) + lines_of(saved_rows(sheet, order), sheet.separator)
    and (sheet.is_plain
      or csv.has_same_cells(cells_of(saved_rows(sheet, order)), cells_in(text, sheet.separator)))
}

pub fn text_in_order(sheet: Sheet, order: [Int]) -> Text {
  // No caller can lose or repeat a row, and each row is written from the cells that were read.
  proved require is_permutation(order, range_list(0, sheet.values.size))
  claim is_saved_as(sheet, result, order)

  var text = ""
  text.add(opening(sheet))
  add_line(edit text, sheet.header, sheet.separator)
  for at, row in order {
    invariant text == opening(sheet) + lines_of(saved_rows(sheet, order[..at]), sheet.separator)

    add_line(edit text, sheet.rows[row], sheet.separator)
  }

  if not sheet.is_plain { check_reads_back(sheet, text, order) }
  text
}

fn add_line(edit text: Text, row: Row, separator: csv.Separator) {
  row.add_to(edit text, separator)
  text.add("\n")
}

// The csv library only proves this of the rows that it writes itself. They're read one at a time,
// since a second copy of a wide table would take much memory.
fn check_reads_back(sheet: Sheet, text: Str, order: [Int]) {
  proved require every row in order { 0 <= row < sheet.rows.size }
  claim csv.has_same_cells(cells_of(saved_rows(sheet, order)), cells_in(text, sheet.separator))

  spec expected = cells_of(saved_rows(sheet, order))
  spec whole = cells_in(text, sheet.separator)
  var reader = csv.reader(text, sheet.separator)
  for at in 0..order.size + 1 {
    invariant at <= whole.size and csv.has_same_cells(expected[..at], whole[..at])
    invariant whole[at..] == csv.table_of(reader.remaining(), sheet.separator)

    row = if at == 0 { sheet.header } else { sheet.rows[order[at - 1]] }
    if not has_next_row(edit reader) or reader.row != row.cells { panic("a saved row reads back") }
  }

  if has_next_row(edit reader) { panic("a saved table has no other rows") }
}

fn has_next_row(edit reader: csv.Reader) -> Bool {
  reader.next() catch _ { panic("a saved table is valid CSV") }
}

pub fn extension(sheet: Sheet) -> Str {
  if sheet.separator == '\t' { "tsv" } else { "csv" }
}
