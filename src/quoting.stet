// Which of a table's cells came in CSV's quotes, and how to write them with just those quotes. The
// csv library doesn't say which were quoted, and only quotes the cells that need it.
import csv

const line_breaks = ascii_set("\r\n")

spec fn spelling(cell: [u8], is_quoted: Bool) -> [u8] {
  if is_quoted { "\"" + cell.replace("\"", "\"\"") + "\"" } else { cell }
}

// A row as it stands in a file, without its line ending.
pub spec fn spelled_row(cells: [Text], quoted: [Bool], separator: u8) -> [u8] {
  decreases cells.size

  if cells.size == 0 or quoted.size != cells.size { return [] }
  last = cells.size - 1
  spelled_row(cells[..last], quoted[..last], separator)
    + (if last > 0 { [separator] } else { [] })
    + spelling(cells[last], quoted[last])
}

// Whether the text is these rows with these quotes, byte for byte, with only line breaks around
// them.
pub spec fn spells(text: [u8], rows: [List<Text>], quoted: [List<Bool>], separator: u8) -> Bool {
  decreases rows.size

  rest = text.trim_start_chars(line_breaks)
  if rows.size == 0 or quoted.size == 0 { return rest == "" }
  row = spelled_row(rows[0], quoted[0], separator)
  rest.starts_with(row) and spells(rest[row.size..], rows[1..], quoted[1..], separator)
}

pub fn add_row(edit text: Text, cells: [Text], quoted: [Bool], separator: csv.Separator) {
  require quoted.size == cells.size
  claim text == old text + spelled_row(cells, quoted, separator)

  for at, cell in cells {
    invariant text == old text + spelled_row(cells[..at], quoted[..at], separator)

    if at > 0 { text.push(separator) }
    if quoted[at] { text.add("\"" + cell.replace("\"", "\"\"") + "\"") } else { text.add(cell) }
  }
}

// Says of each cell whether it's quoted. The rows are those that a CSV reader found in the text,
// which has no byte-order mark.
pub fn find(text: Str, rows: [List<Text>], separator: csv.Separator) -> List<List<Bool>> {
  claim result.size == rows.size and every at, cells in rows { result[at].size == cells.size }
  claim spells(text, rows, result, separator)

  var quoted = List<List<Bool>>(), start = 0
  for cells in rows {
    start = text.skip(start, line_breaks)
    var row = List<Bool>()
    for at, cell in cells {
      if at > 0 { start += 1 }
      is_quoted = text.get(start) == '"'
      start += if is_quoted { cell.size + cell.count("\"") + 2 } else { cell.size }
      row.push(is_quoted)
    }

    quoted.push(row)
  }

  check_spelling(text, rows, quoted, separator)
  quoted
}

fn check_spelling(text: Str, rows: [List<Text>], quoted: [List<Bool>], separator: csv.Separator) {
  require quoted.size == rows.size
  claim spells(text, rows, quoted, separator)

  var rest = text
  for at, cells in rows {
    invariant spells(text, rows, quoted, separator)
      == spells(rest, rows[at..], quoted[at..], separator)

    var row = ""
    add_row(edit row, cells, quoted[at], separator)
    rest = rest.trim_start_chars(line_breaks).strip_prefix(row)
      else panic("a row is written just as it was read")
  }

  if not rest.trim_start_chars(line_breaks).is_empty() { panic("every row was read") }
}
