import ./method { Method }
import ./sample_tables { as_csv, complaint, marked_table }
import ./sheet { Sheet }

test "a table whose names all hold another separator is refused, with that one's mistake" {
  expect complaint("db|accession|name,level\nsp|P04637|P53_HUMAN,1.5\nsp|P01106|MYC_HUMAN,4\n")
    == "the cells could be separated by commas or by bars, and tabs or quoted labels settle it. "
      + "With bars, line 2, column 2: expected a number, but found \"P04637\""
  expect complaint("gene,t0,symbol|id\na,-1,TP53|7157\n", Method { log2: true })
    .ends_with("With commas, line 2, column 2: -1 is negative, which --log2 doesn't allow")
}

test "of several other separators, the first of tab, semicolon, bar and comma is named" {
  (marks, separator, named) = each(
    ("|;\t", ",", "commas or by tabs"),
    ("|;", ",", "commas or by semicolons"),
    (",|", ";", "semicolons or by bars"),
    (",", "|", "bars or by commas"),
  )
  expect complaint("g{marks}h{separator}a\nx{marks}y{separator}1.5\n").contains(named)
}

test "another separator has to be in the header and every label, unquoted, once for each column" {
  expect complaint("g|h,a|b,c\nx|y|z,1.5,2\nu|v|w,3.5,4\n").contains("commas or by bars")
  text = each(
    "g|h,a,c\nx|y|z,1.5,2\nu|v|w,3.5,4\n",
    "g|h,\"a|b\",c\nx|y|z,1.5,2\nu|v|w,3.5,4\n",
    "g|h,a|b,c\nx|y|z,1.5,2\nu|v,3.5,4\n",
    "g|h,a|b,c\nx|y|z,1.5,2\n\"u|v|w\",3.5,4\n",
    "g|h,a|b,c\nx|y;z,1.5,2\nu|v;w,3.5,4\n",
    "g|h\ta|b\tc\nx|y|z\t1.5\t2\nu|v|w\t3.5\t4\n",
    "symbol|id,t0,t1\nTP53|7157,1.5,2\nMYC|4609,3.5,4\n",
  )
  expect Sheet.parse(text).values == [[1.5, 2.0], [3.5, 4.0]]
}

test "a table with a mistake of its own is refused for that, even if it's ambiguous too" {
  expect complaint("g|h,a\nx|y,1.5\nu|v,NA\n")
    == "line 3, column 2: expected a number, but found \"NA\""
}

test "a last column of names isn't clustered in place of the measurements" {
  text = "gene,t0,t1,symbol|id\na,1,2,TP53|7157\nb,50,60,MYC|4609\nc,1,3,EGFR|1956\n"
  expect complaint(text.replace(",", each(",", "\t"))).contains("line 2, column 4: expected")
}

test "the digits after a decimal comma aren't clustered in place of the measurements" {
  value = each("1 234,5", "1\u{202f}234,5", "1'234,5", "\u{2212}1,5")
  text = "gene;t0;t1, mean\na;1;{value}\nb;900;20 000,1\nc;2;1 235,9\n"
  expect complaint(text.replace(";", each(";", "\t"))).contains("line 2, column 3: expected")
}

table name_of(separator: u8) -> Str {
  '\t' => "tabs"
  ';'  => "semicolons"
  '|'  => "bars"
  else => "commas"
}

test "a table is split at its own separator, whatever its names hold, or is ambiguous" (seed: u32) {
  mark = each(",", ";", "|", "\t")
  separator: csv.Separator = each(',', ';', '|', '\t')
  table = marked_table(mark, ["0", "250", "-1.5", "2e-3"], seed)
  text = as_csv(table, separator)

  // A name is only quoted if the mark is the separator.
  names = [table[0].join("")] + table[1..].map(row => row[0])
  fewest = names.map(name => name.count(mark)).min() else panic("there's a header")
  if separator != '\t' and mark[0] != separator and fewest >= table[0].size - 1 {
    expect complaint(text).contains("by {name_of(separator)} or by {name_of(mark[0])},")
    return
  }

  sheet = Sheet.parse(text)
  expect sheet.header.cells == table[0] and sheet.rows.map(row => row.cells) == table[1..]
}

test "a bad last column is named, whatever separator and number it ends in" (seed: u32) {
  separator: csv.Separator = each(',', ';', '|', '\t')
  mark = each(",", ";", "|")
  var table = marked_table(" ", ["0", "250", "-1.5", "2e-3"], seed)
  table[0].push("symbol{mark}id")
  for at, edit row in table[1..] { row.push("{row[0]}{mark}{at}") }

  last = table[1][table[1].size - 1]
  expect complaint(as_csv(table, separator))
    .contains("line 2, column {table[1].size}: expected a number, but found \"{last}\"")
}
