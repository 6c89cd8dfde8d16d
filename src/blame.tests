import ./method { Method }
import ./sample_tables { as_csv, complaint, marked_table }

test "a good line isn't blamed when no separator suits the table" {
  start = "protein,liver;0 h,liver;6 h\nP1;P2,1,2\n"
  expect complaint(start + "P3;P4,3,4\n\"kinase, put") == "line 4: a quote isn't closed"
  expect complaint(start + "P3;P4,3,NA\nP5;P6,5,NA\n")
    == "line 3, column 3: expected a number, but found \"NA\""
}

test "of two mistakes on one line, the one in the later column is reported" {
  header = "protein,liver;0 h,liver;6 h\n"
  expect complaint(header + "P1;P2,1,NA\n").starts_with("line 2, column 3:")
  expect complaint(header + "P1;P2,NA,2\n").starts_with("line 2, column 2:")
  expect complaint(header + "P1;P2;P3,1,NA\n").starts_with("line 2, column 3:")
}

test "a number that's too large or negative still speaks for its separator" {
  header = "protein,liver;0 h,liver;6 h\n"
  expect complaint(header + "P1;P2;P3,2e100,NA\n")
    == "line 2, column 2: 2e100 isn't between -1e100 and 1e100"
  expect complaint(header + "P1;P2;P3,-1,NA\n", Method { log2: true })
    == "line 2, column 2: -1 is negative, which --log2 doesn't allow"
}

test "a wrong separator is blamed if it suits the table, or reads further" {
  // These are the limits that NOTES.md gives.
  expect complaint("symbol|id,a\nTP53|7157,1\nMYC|4609,NA\n").starts_with("line 2, column 2:")
  expect complaint("gene;level, mean\na;1,5\nb;NA\nc;NA\n")
    == "line 3: the row has 1 cell, but the header has 2"
}

test "after good rows the first bad one is blamed, whatever the names hold" (seed: u32) {
  separator: csv.Separator = each(',', ';', '|', '\t')
  mark = each(",", ";", "|", "\t")

  // Such names are quoted, and a stray quote would make the table plain, and so change its rows.
  if mark == "\t" and separator == '\t' { return }
  table = marked_table(mark, ["0.5", "-1.5", "2.25e-3"], seed)
  width = table[0].size
  bad_row = each(
    as_csv([List.filled(width, "NA")], separator),
    as_csv([List.filled(width + 2, "NA")], separator),
    "\"kinase, put\n",
    "subunit B\"\n",
  )

  // They outnumber the good rows, so that no separator suits the table.
  text = as_csv(table, separator)
    + bad_row
    + as_csv([List.filled(width, "NA")], separator).repeat(table.size)
  line = "line {table.size + 1}"
  expect complaint(text).starts_with("{line}:") or complaint(text).starts_with("{line},")
}
