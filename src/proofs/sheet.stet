part of sheet

proof fn line_reads_back(sheet: Sheet, cells: [Text], rest: [u8]) {
  require not sheet.is_plain, cells.size > 0

  spec table = csv.table_of(sheet.line(cells) + rest, sheet.separator)
  claim table.size > 0 and table[1..] == csv.table_of(rest, sheet.separator)
  claim csv.has_same_cells([cells], table[..1])

  csv.row_round_trip(cells, sheet.separator, "\n", rest, false)
}

proof fn lines_read_back(sheet: Sheet, order: [Int]) {
  require not sheet.is_plain, every row in order { 0 <= row < sheet.rows.size }
  decreases order.size
  claim csv.has_same_cells(sheet.rows_in(order), csv.table_of(sheet.lines(order), sheet.separator))

  if order.size > 0 {
    lines_read_back(sheet, order[1..])
    prove sheet.lines(order) == sheet.line(sheet.rows[order[0]]) + sheet.lines(order[1..])
    line_reads_back(sheet, sheet.rows[order[0]], sheet.lines(order[1..]))
  }
}

// A cell that starts with a byte-order mark is quoted, so a reader can't take it for the file's.
proof fn line_has_no_mark(sheet: Sheet, cells: [Text], count: Int, rest: [u8]) {
  require 1 <= count <= cells.size, rest.size > 0, rest[0] < 128
  decreases count
  claim not (csv.format_row(cells, count, sheet.separator) + rest).starts_with(byte_order_mark)

  if count > 1 {
    spec last = csv.format_cell(cells[count - 1], cells.size == 1, sheet.separator)
    line_has_no_mark(sheet, cells, count - 1, [sheet.separator] + last + rest)
  }
}

proof fn text_reads_back(sheet: Sheet, order: [Int]) {
  require every row in order { 0 <= row < sheet.rows.size }
  claim sheet.is_reordered_in(sheet.first_line() + sheet.lines(order), order)

  if sheet.is_plain { return }
  line_has_no_mark(sheet, sheet.header, sheet.header.size, "\n" + sheet.lines(order))
  lines_read_back(sheet, order)
  line_reads_back(sheet, sheet.header, sheet.lines(order))
}
