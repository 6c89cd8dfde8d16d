import ./sample_tables { joined, partly_quoted_table, swapped }

test swapped {
  "gene,a\n007,1.50\nx, 1E3\n"           => "gene,a\nx, 1E3\n007,1.50\n"
  "gene\ta\nkinase, putative\t1\nx\t2"   => "gene\ta\nx\t2\nkinase, putative\t1\n"
  "gene;a\r\nx;1\r\n\r\ny;2\r\n"         => "gene;a\ny;2\nx;1\n"
  "g,a\n\"a,\"\"b\"\"\nc\",1\n\"d\",2\n" => "g,a\n\"d\",2\n\"a,\"\"b\"\"\nc\",1\n"
  "\u{feff}gene,a\nTNF-α,1\n=x,2\n"      => "\u{feff}gene,a\n=x,2\nTNF-α,1\n"
  ",a,a\nx,1,2\nx,3,4\n"                 => ",a,a\nx,3,4\nx,1,2\n"
}

test "each cell is saved just as it was written, and the saved table is read alike" (seed: u32) {
  separator = each(",", ";", "|", "\t")
  var table = partly_quoted_table(separator, seed)
  mark = if table[0][0].starts_with("\u{feff}") { "\u{feff}" } else { each("", "\u{feff}") }
  text = mark + joined(table, separator, each("\n", "\r\n", "\n\r\n"))

  table[1..].reverse()
  expect swapped(text) == mark + joined(table, separator)
  expect Sheet.parse(swapped(text)).values == Sheet.parse(text).values.reversed()
}

test "a header's own byte-order mark needs no quotes to be told from the file's" {
  opening = each("\n", "\u{feff}")
  expect swapped("{opening}\u{feff}gene,a\nx,1\ny,2\n") == "{opening}\u{feff}gene,a\ny,2\nx,1\n"
  expect swapped("\n\"\u{feff}gene\",a\nx,1\n") == "\"\u{feff}gene\",a\nx,1\n"
}

test "any label survives being written and read" (first: Text, second: Text) {
  var text = "gene,a\n"
  csv.add_exact_row(edit text, [first, "1"], ',')
  csv.add_exact_row(edit text, [second, "2"], ',')
  expect csv.rows(swapped(text), ',') == [["gene", "a"], [second, "2"], [first, "1"]]
}
