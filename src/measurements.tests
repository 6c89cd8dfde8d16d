import ./sample_tables { complaint }
import ./sheet { Sheet }
import ./writing { text_in_order }

test "the measurements are read as numbers" {
  expect Sheet.parse("gene,a,b\nx,1.50, -2e3\n7,+0,1e100\n").values
    == [[1.5, -2000.0], [0.0, 1e100]]
}

test complaint {
  ""                   => "expected a header and at least one row"
  "gene,a\n"           => "expected a header and at least one row"
  "gene\nx\n"          => "expected a column of labels and at least one of measurements"
  "gene,a\nx,1\ny\n"   => "line 3: the row has 1 cell, but the header has 2"
  "gene,a\nx,1,2\n"    => "line 2: the row has 3 cells, but the header has 2"
  "gene,a,b\nx,1,NA\n" => "line 2, column 3: expected a number, but found \"NA\""
  "gene,a\nx,nan\n"    => "line 2, column 2: expected a number, but found \"nan\""
  "gene,a\n\nx,\n"     => "line 3, column 2: expected a number, but found \"\""
  "gene;a\nx;1,5\n"    => "line 2, column 2: expected a number, but found \"1,5\""
  "gene,a\nx,-2e100\n" => "line 2, column 2: -2e100 isn't between -1e100 and 1e100"
  "gene,a\n\"x,1\n"    => "line 2: a quote isn't closed"
}

test "the first mistake in the file is the one that's reported" {
  expect complaint("gene,a\nx,NA\ny\",1\n").starts_with("line 2, column 2:")
  expect complaint("gene,a\nx,NA\ny\n").starts_with("line 2, column 2:")
  expect complaint("gene\",a\nx,NA\n") == "line 1: an unquoted cell contains a quote"
}

test "a negative value has no logarithm, and is reported in its turn" {
  log2 = Method { log2: true }
  expect complaint("gene,early,late\na,1,2\nb,3,-0.5\nc,NA,4\n", log2)
    == "line 3, column 3: -0.5 is negative, which --log2 doesn't allow"
  expect complaint("a\tb\n\nB\"\t-5e-324\t1\n", log2).starts_with("line 3, column 2: -5e-324 is")
  expect complaint("gene,a,b\nx,NA,-1\n", log2).starts_with("line 2, column 2: expected")

  later = each("NA\n", "1e101\n", "1\ny\n", "1\ny\",1,2\n")
  expect complaint("gene,a,b\nx,-1,{later}", log2).starts_with("line 2, column 2: -1 is negative")
}

test "one column can't be scaled, whatever its header's form and its rows' mistakes" {
  scale = Method { scale: true }
  text = each("gene,level\na,1\nb,2\n", "level\na\t1\n", "g\tlevel\nB\"\t1\n", "gene,level\na,NA\n")
  expect complaint(text, scale)
    == "--scale needs at least two columns of measurements, but there's only one"
  expect complaint(each("gene,a,b\nx,-1,2\n", "a\tb\nx\t1\t2\n"), scale) == "accepted"
}

test "minus zero isn't negative" {
  expect Sheet.parse("gene,a,b,c\nx,-0,-0.00,-1e-400\n", Method { log2: true }).values
    == [[0.0, 0.0, 0.0]]
}

test "any number that's put in a table reads back exactly" (bits: u64, fraction: u32) {
  value = each(F64.from_bits(bits), F64(fraction) / 7e8, 5e-324, 1e100, 0.1 + 0.2, 0.0)
  if not (value.abs() <= 1e100) { return }

  sheet = Sheet.parse("gene,a,b\nx,1,2\n").with_values([[value, -value]])
  expect Sheet.parse(text_in_order(sheet, [0])).values[0].map(read => read.bits())
    == [value.bits(), (-value).bits()]
}
