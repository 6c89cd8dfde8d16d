test "a row is found by its whole label, in which case and spaces count" {
  sheet = Sheet.parse("gene,a\n\"TP53, short\",1\ntp53,2\n TP53,3\n\"TP53\",4\n,5\n")
  for row, label in ["TP53, short", "tp53", " TP53", "TP53", ""] {
    expect find(sheet, label) == row and sheet.label(row) == label
  }

  expect find(sheet, each("TP5", "TP53 ", "Tp53", "\"TP53\"", "gene", "1")) fails :missing
}

test "a label that repeats names no row, but the others still do" {
  sheet = Sheet.parse("gene,a\nx,1\ngene,2\n\"x\",3\n")
  expect find(sheet, "x") fails :repeated
  expect find(sheet, "gene") == 1
}

test "a plain table's quotes are part of its labels" {
  sheet = Sheet.parse("a\n\"x\"\t2\nsubunit B\"\t4\n")
  expect find(sheet, "\"x\"") == 0 and find(sheet, "subunit B\"") == 1
  expect find(sheet, "x") fails :only_in_quotes
  expect find(sheet, "a") fails :missing
}
