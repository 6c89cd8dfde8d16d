// Tables for the tests of several modules, and what the program makes of them.
import csv
import random
import ./method { Method }
import ./sheet { Sheet }
import ./writing { text_in_order }

// The message that the table is refused with, or "accepted".
pub fn complaint(text: Str, method: Method = Method {}) -> Text {
  _ = Sheet.parse(text, method) catch mistake { return mistake.text() }
  "accepted"
}

pub fn saved_in_reverse(sheet: Sheet) -> Text {
  text_in_order(sheet, List.filled_by(sheet.values.size, row => row).reversed())
}

// The table as it's saved with its rows in the opposite order.
pub fn swapped(text: Str) -> Text { saved_in_reverse(Sheet.parse(text)) }

// A header and some rows, whose names are words with `mark` between them.
pub fn marked_table(mark: Str, numbers: [Text], seed: u32) -> List<List<Text>> {
  var rng = random.new(seed)
  width = 1 + rng.below(3)
  var table: List<List<Text>> = [List.filled_by(1 + width, _ => marked_name(mark, edit rng))]
  for _ in 0..=rng.below(4) {
    var row: List<Text> = [marked_name(mark, edit rng)]
    for _ in 0..width { row.push(numbers[rng.below(numbers.size)]) }
    table.push(row)
  }

  table
}

fn marked_name(mark: Str, edit rng: random.Rng) -> Text {
  "p{rng.below(99)}" + "{mark}q".repeat(rng.below(3))
}

// The table as a file in which just the cells that need quotes have them.
pub fn as_csv(table: [List<Text>], separator: csv.Separator) -> Text {
  var text = ""
  for row in table {
    csv.add_exact_row(edit text, row, separator, line_ending: :lf)
  }

  text
}

// The table as a file in which each cell stands just as it's given.
pub fn joined(table: [List<Text>], separator: Str, ending: Str = "\n") -> Text {
  table.map(row => row.join(separator) + ending).join("")
}

// A table whose names are each made of `fewest` of these pieces, or up to three more.
fn pieced_table(
  pieces: [Str],
  fewest: Int,
  numbers: [Text],
  edit rng: random.Rng,
) -> List<List<Text>> {
  var table = marked_table("", numbers, u32(rng.below(1 << 32)))
  for at, edit row in table {
    for column, edit cell in row {
      if at == 0 or column == 0 {
        cell = List.filled_by(fewest + rng.below(4), _ => pieces[rng.below(pieces.size)]).join("")
      }
    }
  }

  table
}

// A table whose names have quotes anywhere. One label breaks CSV's rules, whatever comes before it.
pub fn table_with_stray_quotes(numbers: [Text], seed: u32) -> List<List<Text>> {
  pieces = [`"`, `"`, `"`, `\`, ",", ";", "|", " ", "α", "7"]
  var rng = random.new(seed), table = pieced_table(pieces, 1, numbers, edit rng)
  table[1 + rng.below(table.size - 1)][0] = `5" to 3" end`
  table
}

// A table as it stands in a file. Its last label is always quoted, which settles the separator.
pub fn partly_quoted_table(separator: Str, seed: u32) -> List<List<Text>> {
  pieces = [`"`, ",", ";", "|", "\t", "\n", "\r\n", "\r", "\u{feff}", `\.`, " ", "α", "7"]
  var rng = random.new(seed)
  var table = pieced_table(pieces, 0, ["0", "250", "-1.50", " 2e-3"], edit rng)
  for edit row in table {
    for edit cell in row { cell = maybe_quoted(cell, separator, edit rng) }
  }

  edit label = table[table.size - 1][0]
  if not label.starts_with(`"`) { label = `"` + label + `"` }
  table
}

// A cell as it stands in a file: in quotes if it needs them, and otherwise by chance.
fn maybe_quoted(cell: Str, separator: Str, edit rng: random.Rng) -> Text {
  needs_quotes = [separator, "\"", "\r", "\n"].any(piece => cell.contains(piece))
  if needs_quotes or rng.below(2) == 0 { `"` + cell.replace(`"`, `""`) + `"` } else { cell }
}
