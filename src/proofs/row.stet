// That a strict CSV reader finds a row's cells in its line, whichever of them are quoted.
part of row

pub proof fn reads_in_turn(start: Reading, first: [u8], second: [u8], separator: u8) {
  decreases second.size
  claim start.after(first + second, separator)
    == start.after(first, separator).after(second, separator)

  if second.size > 0 {
    reads_in_turn(start, first, second[..second.size - 1], separator)
  }
}

proof fn bare_text_reads_back(start: Reading, text: [u8], separator: u8) {
  require start.place is :line_start | :cell_start, needs_no_quotes(text, separator), text.size > 0
  decreases text.size
  claim start.after(text, separator)
    == Reading { ..start, place: :in_bare_cell, cell: start.cell + text }

  if text.size > 1 {
    bare_text_reads_back(start, text[..text.size - 1], separator)
  }
}

proof fn text_without_quotes_reads_back(start: Reading, text: [u8], separator: u8) {
  require start.place is :in_quotes, not text.has('"')
  decreases text.size
  claim start.after(text, separator) == Reading { ..start, cell: start.cell + text }

  if text.size > 0 {
    text_without_quotes_reads_back(start, text[..text.size - 1], separator)
  }
}

proof fn doubled_quotes_read_back(start: Reading, text: [u8], separator: u8) {
  require start.place is :in_quotes
  decreases text.size
  claim start.after(text.replace("\"", "\"\""), separator)
    == Reading { ..start, cell: start.cell + text }

  if text.find_bytes("\"") is some(at) {
    (before, rest) = (text[..at], text[at + 1..])
    text_without_quotes_reads_back(start, before, separator)
    reads_in_turn(start, before, "\"\"", separator)
    middle = Reading { ..start, cell: start.cell + before + "\"" }
    prove start.after(before + "\"\"", separator) == middle
    reads_in_turn(start, before + "\"\"", rest.replace("\"", "\"\""), separator)
    doubled_quotes_read_back(middle, rest, separator)
    prove text == before + "\"" + rest
  }
}

proof fn cell_reads_back(start: Reading, cell: [u8], is_quoted: Bool, separator: u8) {
  require start.place is :line_start | :cell_start, start.cell.size == 0
  require is_quoted or needs_no_quotes(cell, separator)

  spec end = start.after(cell_spelling(cell, is_quoted), separator)
  claim end.rows == start.rows and end.cells == start.cells and end.cell == cell
  claim end.place
    == if is_quoted { :after_quote } else if cell.size > 0 { :in_bare_cell } else { start.place }

  if is_quoted {
    inside = cell.replace("\"", "\"\"")
    opened = Reading { ..start, place: :in_quotes }
    prove start.after("\"", separator) == opened
    reads_in_turn(start, "\"", inside, separator)
    doubled_quotes_read_back(opened, cell, separator)
  } else if cell.size > 0 {
    bare_text_reads_back(start, cell, separator)
  }
}

proof fn cells_read_back(rows: [List<List<u8>>], row: Row, count: Int, separator: csv.Separator) {
  require 1 <= count <= row.cells.size, row.is_valid_csv(separator)
  decreases count

  spec text = cells_spelling(row.cells[..count], row.quoted[..count], separator)
  spec end = Reading { rows }.after(text, separator)
  claim end.rows == rows and end.cell == row.cells[count - 1].bytes
  claim end.cells.size == count - 1 and every at, cell in end.cells { cell == row.cells[at].bytes }
  claim end.place is :cell_start | :in_bare_cell | :after_quote
    or end.place is :line_start and text.size == 0

  start = Reading { rows }
  (cell, is_quoted) = (row.cells[count - 1], row.quoted[count - 1])
  if count == 1 {
    prove text == cell_spelling(cell, is_quoted)
    cell_reads_back(start, cell, is_quoted, separator)
  } else {
    before = cells_spelling(row.cells[..count - 1], row.quoted[..count - 1], separator)
    cells_read_back(rows, row, count - 1, separator)
    reads_in_turn(start, before, [separator], separator)
    earlier = start.after(before, separator)
    next = Reading { place: :cell_start, rows, cells: earlier.cells + [earlier.cell] }
    prove start.after(before + [separator], separator) == next
    reads_in_turn(start, before + [separator], cell_spelling(cell, is_quoted), separator)
    cell_reads_back(next, cell, is_quoted, separator)
  }
}

pub proof fn line_reads_back(rows: [List<List<u8>>], row: Row, separator: csv.Separator) {
  require row.is_valid_csv(separator)

  spec end = Reading { rows }.after(row.spelling(separator) + "\n", separator)
  claim end == Reading { rows: rows + [row.cells.map(cell => cell.bytes)] }

  cells_read_back(rows, row, row.cells.size, separator)
  last = Reading { rows }.after(row.spelling(separator), separator)
  prove last.cells + [last.cell] == row.cells.map(cell => cell.bytes)
}

// A line only begins with a byte-order mark if its first cell does, outside quotes.
pub proof fn mark_comes_from_first_cell(
  row: Row,
  count: Int,
  separator: csv.Separator,
  rest: [u8],
) {
  require 1 <= count <= row.cells.size, rest.size > 0, rest[0] < 128
  require row.quoted[0] or not row.cells[0].starts_with("\u{feff}")
  decreases count
  claim not (cells_spelling(row.cells[..count], row.quoted[..count], separator) + rest).starts_with(
    "\u{feff}"
  )

  if count > 1 {
    last = cell_spelling(row.cells[count - 1], row.quoted[count - 1])
    mark_comes_from_first_cell(row, count - 1, separator, [separator] + last + rest)
  }
}

proof fn unquoted_cells_are_joined(cells: [Text], quoted: [Bool]) {
  require quoted.size == cells.size, not quoted.has(true)
  decreases cells.size
  claim cells_spelling(cells, quoted, '\t') == cells.join("\t")

  if cells.size > 0 {
    unquoted_cells_are_joined(cells[..cells.size - 1], quoted[..cells.size - 1])
  }
}
