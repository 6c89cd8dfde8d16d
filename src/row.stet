// A row of a table, whose cells keep the quotes that they came with. The csv library doesn't say
// which cells were quoted, and only quotes those that need it.
import csv

const line_breaks = ascii_set("\r\n")

pub data Row {
  cells: List<Text>,   // A cell is written back from this text, so 1.50 stays 1.50.
  quoted: List<Bool>,  // Which of them stand in CSV's quotes, which aren't part of the text.
} where quoted.size == cells.size

pub fn Row.unquoted(take cells: List<Text>) -> Row {
  Row { quoted: List.filled(cells.size, false), cells }
}

pub spec fn cells_of(rows: [Row]) -> [List<Text>] { rows.map(row => row.cells) }

spec fn cell_spelling(cell: [u8], is_quoted: Bool) -> [u8] {
  if is_quoted { "\"" + cell.replace("\"", "\"\"") + "\"" } else { cell }
}

spec fn Row.spelling_up_to(self, count: Int, separator: u8) -> [u8] {
  require 0 <= count <= @cells.size
  decreases count

  if count == 0 { return [] }
  @spelling_up_to(count - 1, separator)
    + (if count > 1 { [separator] } else { [] })
    + cell_spelling(@cells[count - 1], @quoted[count - 1])
}

// The row as it stands in a file, without its line ending.
pub spec fn Row.spelling(self, separator: u8) -> [u8] { @spelling_up_to(@cells.size, separator) }

// What follows these rows in the text, or none unless it begins with them, byte for byte, with only
// line breaks before each.
pub spec fn text_after(rows: [Row], text: [u8], separator: u8) -> [u8]? {
  decreases rows.size

  last = rows.last() else return text
  rest = text_after(rows[..rows.size - 1], text, separator) else return none
  rest.trim_start_chars(line_breaks).strip_prefix(last.spelling(separator))
}

// Whether the text is just these rows, with only line breaks around them.
pub spec fn spells(text: [u8], rows: [Row], separator: u8) -> Bool {
  text_after(rows, text, separator) is some(rest) and rest.trim_start_chars(line_breaks) == ""
}

pub fn Row.add_to(self, edit text: Text, separator: csv.Separator) {
  claim text == old text + @spelling(separator)

  for at, cell in @cells {
    invariant text == old text + @spelling_up_to(at, separator)

    if at > 0 { text.push(separator) }
    if @quoted[at] { text.add("\"" + cell.replace("\"", "\"\"") + "\"") } else { text.add(cell) }
  }
}

// Takes the next row off the front of the text, in which a CSV reader has just found these cells.
pub fn Row.read(edit rest: Str, take cells: List<Text>, separator: csv.Separator) -> Row {
  claim result.cells == old cells
  claim (old rest).trim_start_chars(line_breaks) == result.spelling(separator) + rest

  line = rest.trim_start_chars(line_breaks)
  row = Row { quoted: find_quotes(line, cells), cells }
  var written = ""
  row.add_to(edit written, separator)
  rest = line.strip_prefix(written) else panic("a row is written just as it was read")
  row
}

fn find_quotes(line: Str, cells: [Text]) -> List<Bool> {
  var quoted = List<Bool>(), start = 0
  for cell in cells {
    is_quoted = line.get(start) == '"'
    quoted.push(is_quoted)
    size = if is_quoted { cell.size + cell.count("\"") + 2 } else { cell.size }
    start += size + 1
  }

  quoted
}

pub fn check_no_row_is_left(rest: Str) {
  claim rest.trim_start_chars(line_breaks) == ""

  if not rest.trim_start_chars(line_breaks).is_empty() { panic("every row was read") }
}
