import ./sample_tables { as_csv, complaint, marked_table, swapped }
import ./sheet { Sheet }

fn chosen(text: Str) -> csv.Separator? { split(text)?.separator }

test chosen {
  // A label may end in a separator, or in a separator and a number.
  "gene,starts\tlevel\nTP53,\t1\n"               => '\t'
  "symbol|id,a\nTP53|7157,1.5\n"                 => ','
  "symbol|id,a,b\nTP53|7157,100,200\n"           => ','
  "symbol|id,a,b\nA2M|2,10,20\n"                 => ','
  "gene,a\nTP53|7157,1\n"                        => ','

  // This could also be a decimal comma, and a refusal is safer than a misreading.
  "symbol|id,a\nTP53|7157,1\n"                   => '|'

  // R's header only gives way to a separator that fits every row.
  "level, mean\na,\t1\nb,\t2\n"                  => ','
  "level, mean\na,\t1\nb\t2\n"                   => '\t'

  // A mistake in some of the rows doesn't change the separator.
  "gene\tliver, 0 h, rep 1\na, b\tNA\nc, d\t1\n" => '\t'
  "gene;level, mean\na;<0,1\nb;1,5\n"            => ';'

  // One in most of them leaves no separator that suits the table.
  "gene,a\nx,1\ny,NA\nz,NA\n"                    => none
}

test "a CSV file that's padded with tabs keeps its own separator" {
  mark = each(",", ";", "|")
  expect swapped("gene{mark}a\n\"x\ty\"{mark}1\nz{mark}\t2\n")
    == "gene{mark}a\nz{mark}\t2\n\"x\ty\"{mark}1\n"
  expect swapped("\"g\"{mark}\ta\n\"x\"{mark}\t1\ny{mark}\t2\n")
    == "\"g\"{mark}\ta\ny{mark}\t2\n\"x\"{mark}\t1\n"
  expect Sheet.parse("gene{mark}a{mark}b\nx{mark}1{mark}\t2\n").values == [[1.0, 2.0]]
  expect complaint("gene{mark}a{mark}b\nx{mark}NA{mark}\t2\n").starts_with("line 2, column 2:")
}

test "with tabs, a name may hold more of another separator than its line has of tabs" {
  expect Sheet.parse("gene\tliver, 0 h, rep 1\nkinase, putative\t1.5\n").values == [[1.5]]
}

test "a decimal comma isn't taken for the separator" {
  expect complaint("gene|level, mean\na|1,9\nb|2,1\nc|9,5\n")
    == "line 2, column 2: expected a number, but found \"1,9\""
}

test "a label's number and the next cell are refused if they could be a decimal comma" {
  expect complaint("symbol|id,level\nTP53|7157,1\n")
    == "line 2, column 2: expected a number, but found \"7157,1\""
}

test "a number with commas is refused whole, whatever the names hold" (seed: u32) {
  numbers: List<Text> = ["1,5", "-0,25", "1,5e-3", "1.234,5", "1,234.5", "1,234,567"]
  table = marked_table(each(",", ";", "|", "\t"), numbers, seed)
  expect complaint(as_csv(table, each(';', '|', '\t')))
    == "line 2, column 2: expected a number, but found \"{table[1][1]}\""
}
