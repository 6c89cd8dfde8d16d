// Returns the rows that the csv library finds, or none if it refuses the text.
fn library_rows(text: Str) -> List<List<Text>>? {
  // What the strict reader accepts, the library reads alike.
  tested claim if table_in(text, ',') is some(table) {
    result is some(rows) and csv.has_same_cells(rows, table)
  }

  // It only refuses more if a line doesn't end in a bare LF.
  tested claim if result is not none and text.ends_with("\n") and not text.has('\r') {
    table_in(text, ',') is not none
  }

  csv.rows(text, ',') catch _ { none }
}

const pieces = ["a", ",", "\"", "\n", "\r"]

test "the strict reader agrees with the csv library on every short text" {
  var texts: List<Text> = [""]
  for _ in 0..5 {
    texts = texts.flat_map(text => pieces.map(piece => text + piece))
    for text in texts { _ = library_rows(text + "\n") }
  }
}
