// A table that no separator suits is always refused. This only decides which separator's first
// mistake is reported, so that a good line is seldom blamed.
import csv
import ./raw_table { RawTable }
import ./separators { is_number }

// Splits the text at the separator that reads furthest into it.
pub fn furthest_split(text: Str) -> RawTable {
  claim result.is_split_of(text)

  var best = likeliest_split(text), furthest = where_numbers_stop(best)
  likeliest = best.separator
  for separator in separators.in_order {
    if separator == likeliest { continue }
    raw = RawTable.split(text, separator)
    reached = where_numbers_stop(raw)
    if reached > furthest { (best, furthest) = (raw, reached) }
  }

  best
}

// The first row and column with the wrong width or no number. A row's width comes before its cells.
//
// Unlike `measurements.values_in`, this passes a number that's too large or negative. Such a cell
// still shows that the line was split in the right place, and the options mustn't change which
// separator is blamed.
fn where_numbers_stop(raw: RawTable) -> (Int, Int) {
  width = raw.width()
  if width < 2 { return (-1, 0) }  // The header is already bad.
  for at, row in raw.rows {
    if row.cells.size != width { return (at, 0) }
    for column in 1..width {
      if not is_number(row.cells[column].trim()) { return (at, column) }
    }
  }

  (raw.rows.size, 0)
}

// This wins if no other reads further. The library's guess only knows ordinary tables.
fn likeliest_split(text: Str) -> RawTable {
  tabbed = RawTable.split(text, '\t')
  if not tabbed.is_ordinary() and half_of_rows_are_divided(tabbed) { return tabbed }
  guess = csv.guess_separator(text)
  if guess == '\t' { tabbed } else { RawTable.split(text, guess) }
}

// Whether it should have several columns, and at least half of the rows have more than one cell.
fn half_of_rows_are_divided(raw: RawTable) -> Bool {
  raw.width() >= 2 and 2 * raw.rows.count(row => row.cells.size > 1) >= raw.rows.size
}
