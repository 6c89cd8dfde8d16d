// A row of a table, whose cells keep the quotes that they came with. The csv library doesn't say
// which cells were quoted, and only quotes those that need it.
part proofs/row

import csv
import ./strict_csv { Reading }

const line_breaks = ascii_set("\r\n")
const always_quoted = ascii_set("\"\r\n")

pub data Row {
  cells: List<Text>,   // A cell is written back from this text, so 1.50 stays 1.50.
  quoted: List<Bool>,  // Which of them stand in CSV's quotes, which aren't part of the text.
} where quoted.size == cells.size

pub spec fn cells_of(rows: [Row]) -> [List<Text>] { rows.map(row => row.cells) }

spec fn cell_spelling(cell: [u8], is_quoted: Bool) -> [u8] {
  if is_quoted { "\"" + cell.replace("\"", "\"\"") + "\"" } else { cell }
}

spec fn cells_spelling(cells: [Text], quoted: [Bool], separator: u8) -> [u8] {
  require quoted.size == cells.size
  decreases cells.size

  if cells.size == 0 { return [] }
  last = cells.size - 1
  cells_spelling(cells[..last], quoted[..last], separator)
    + (if last > 0 { [separator] } else { [] })
    + cell_spelling(cells[last], quoted[last])
}

// The row as it stands in a file, without its line ending.
pub spec fn Row.spelling(self, separator: u8) -> [u8] { cells_spelling(@cells, @quoted, separator) }

pub spec fn needs_no_quotes(cell: [u8], separator: u8) -> Bool {
  every byte in cell {
    byte != separator and byte != '"' and byte != '\r' and byte != '\n'
  }
}

// Whether its line isn't blank, and each cell that needs quotes has them.
pub spec fn Row.is_valid_csv(self, separator: u8) -> Bool {
  @spelling(separator).size > 0
    and every at, cell in @cells { @quoted[at] or needs_no_quotes(cell, separator) }
}

// What follows these rows in the text, or none unless it begins with them, byte for byte, with only
// line breaks before each.
pub spec fn text_after(rows: [Row], text: [u8], separator: u8) -> [u8]? {
  decreases rows.size

  last = rows.last() else return text
  rest = text_after(rows[..rows.size - 1], text, separator) else return none
  rest.trim_start_chars(line_breaks).strip_prefix(last.spelling(separator))
}

// Whether the text is just these rows, with only line breaks around them.
pub spec fn spells(text: [u8], rows: [Row], separator: u8) -> Bool {
  text_after(rows, text, separator) is some(rest) and rest.trim_start_chars(line_breaks) == ""
}

pub fn Row.add_to(self, edit text: Text, separator: csv.Separator) {
  claim text == old text + @spelling(separator)

  for at, cell in @cells {
    invariant text == old text + cells_spelling(@cells[..at], @quoted[..at], separator)

    if at > 0 { text.push(separator) }
    if @quoted[at] { text.add("\"" + cell.replace("\"", "\"\"") + "\"") } else { text.add(cell) }
  }
}

// A plain table's row. None of its cells is in CSV's quotes, whatever quotes their text holds.
pub fn Row.divided_at_tabs(line: Str) -> Row {
  claim result.cells == line.parts('\t')
  claim result.spelling('\t') == line by { unquoted_cells_are_joined(result.cells, result.quoted) }

  cells: List<Text> = line.split('\t').map(cell => copy cell)
  Row { quoted: List.filled(cells.size, false), cells }
}

// Takes the next row off the front of the text, in which a CSV reader has just found these cells.
pub fn Row.read(edit rest: Str, take cells: List<Text>, separator: csv.Separator) -> Row {
  claim result.cells == old cells and result.is_valid_csv(separator)
  claim (old rest).trim_start_chars(line_breaks) == result.spelling(separator) + rest

  line = rest.trim_start_chars(line_breaks)
  var end = 0, quoted = List<Bool>()
  quoted.reserve(cells.size)
  for at, cell in cells {
    invariant quoted.size == at and 0 <= end <= line.size
    invariant line.bytes[..end] == cells_spelling(cells[..at], quoted, separator)
    invariant every done in 0..at { quoted[done] or needs_no_quotes(cells[done], separator) }

    if at > 0 { end = skip_past(line, end, [separator]) }
    is_quoted = line.get(end) == '"'
    if is_quoted {
      end = skip_past(line, end + 1, cell.replace("\"", "\"\""))
      end = skip_past(line, end, "\"")
    } else {
      check_needs_no_quotes(cell, separator)
      end = skip_past(line, end, cell)
    }

    quoted.push(is_quoted)
  }

  if end == 0 { panic("a row's line isn't blank") }
  rest = line[end..]
  Row { cells, quoted }
}

fn skip_past(text: [u8], start: Int, expected: [u8]) -> Int {
  require 0 <= start <= text.size
  claim start <= result <= text.size and text[..result] == text[..start] + expected

  if not text[start..].starts_with(expected) { panic("a row is written just as it was read") }
  start + expected.size
}

pub fn check_needs_no_quotes(cell: Str, separator: csv.Separator) {
  claim needs_no_quotes(cell, separator)

  if cell.find_in(always_quoted) is not none or cell.has(separator) {
    panic("a cell that needs quotes has them")
  }
}

pub fn check_no_row_is_left(rest: Str) {
  claim rest.trim_start_chars(line_breaks) == ""

  if not rest.trim_start_chars(line_breaks).is_empty() { panic("every row was read") }
}
