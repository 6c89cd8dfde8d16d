import tasks
import ./sample_tables {
  as_csv, complaint, joined, marked_table, partly_quoted_table, saved_in_reverse, swapped,
  table_with_stray_quotes,
}
import ./writing { text_in_order }

test "the measurements are read as numbers" {
  expect Sheet.parse("gene,a,b\nx,1.50, -2e3\n7,+0,1e100\n").values
    == [[1.5, -2000.0], [0.0, 1e100]]
}

test swapped {
  "gene,a\n007,1.50\nx, 1E3\n"           => "gene,a\nx, 1E3\n007,1.50\n"
  "gene\ta\nkinase, putative\t1\nx\t2"   => "gene\ta\nx\t2\nkinase, putative\t1\n"
  "gene;a\r\nx;1\r\n\r\ny;2\r\n"         => "gene;a\ny;2\nx;1\n"
  "g,a\n\"a,\"\"b\"\"\nc\",1\n\"d\",2\n" => "g,a\n\"d\",2\n\"a,\"\"b\"\"\nc\",1\n"
  "\u{feff}gene,a\nTNF-α,1\n=x,2\n"      => "\u{feff}gene,a\n=x,2\nTNF-α,1\n"
  ",a,a\nx,1,2\nx,3,4\n"                 => ",a,a\nx,3,4\nx,1,2\n"
}

test complaint {
  ""                   => "expected a header and at least one row"
  "gene,a\n"           => "expected a header and at least one row"
  "gene\nx\n"          => "expected a column of labels and at least one of measurements"
  "gene,a\nx,1\ny\n"   => "line 3: the row has 1 cell, but the header has 2"
  "gene,a\nx,1,2\n"    => "line 2: the row has 3 cells, but the header has 2"
  "gene,a,b\nx,1,NA\n" => "line 2, column 3: expected a number, but found \"NA\""
  "gene,a\nx,nan\n"    => "line 2, column 2: expected a number, but found \"nan\""
  "gene,a\n\nx,\n"     => "line 3, column 2: expected a number, but found \"\""
  "gene;a\nx;1,5\n"    => "line 2, column 2: expected a number, but found \"1,5\""
  "gene,a\nx,-2e100\n" => "line 2, column 2: -2e100 isn't between -1e100 and 1e100"
  "gene,a\n\"x,1\n"    => "line 2: a quote isn't closed"
}

test "a header of one cell may be short, even if it's empty" {
  expect swapped("l\n\t2") == "l\n\t2\n"
  expect swapped("\"level\"\r\n\"a\"\t1\r\n\"b\"\t2\r\n") == "\"level\"\n\"b\"\t2\n\"a\"\t1\n"
  expect swapped("\"\"\na\t1\nb\t2\n") == "\"\"\nb\t2\na\t1\n"
}

test "a header is short only if more than half of the rows have one cell more" {
  expect complaint("a\tb\nx\t1\ny\t1\t2\nz\t1\t2\n")
    == "line 2: the row has 2 cells, but most rows have 3"
  expect complaint("a\tb\nx\t1\ny\t1\t2\n") == "line 3: the row has 3 cells, but the header has 2"
  expect complaint("a\tb\nx\t1\t2\t3\n") == "line 2: the row has 4 cells, but the header has 2"
  expect complaint("gene,level\na,1,5\nb,2,5\n")
    == "line 2: the row has 3 cells, but the header has 2"
}

test "a mistake under a short header is reported with its place" {
  start = "\"early\"\t\"late\"\n\"d\"\t16\t0\n"
  expect complaint(start + "\"b\"\t-3\thigh\n\"c\"\t12\t0\n")
    == "line 3, column 3: expected a number, but found \"high\""
  expect complaint(start + "\"b\"\t-3\t4\n\"c\"\t12\n\"a\"\t0\t0\n")
    == "line 4: the row has 2 cells, but most rows have 3"
}

test "one stray quote makes every quote an ordinary character" {
  label = each(`subunit B"`, `"novel" kinase`, `"subunit B\""`, `"open`)
  header = each("gene\tlevel", "\"level\"")
  expect swapped("{header}\n\"x\"\t2\n{label}\t1") == "{header}\n{label}\t1\n\"x\"\t2\n"
  expect complaint("{header}\nx\t\"2\"\n{label}\t1\n")
    == "line 2, column 2: expected a number, but found \"\"2\"\""
  expect Sheet.parse("{header}\n{label}\t16\n\"b\"\t-3\n\"c\"\t12\n").values
    == [[16.0], [-3.0], [12.0]]
}

test "with tabs, quotes that all follow CSV's rules are still quoting" {
  label = "\"two\nlines\tand \"\"quotes\"\"\""
  expect swapped("gene\tlevel\n{label}\t\"7\"\nx\t2\n") == "gene\tlevel\nx\t2\n{label}\t\"7\"\n"

  // This is the limit that README.md gives.
  expect Sheet.parse("gene\tlevel\n\"open\t1\nB\"\t2\n").rows.map(row => row.cells)
    == [["open\t1\nB", "2"]]
}

test "a row of the wrong width in a plain table is reported with its line" {
  expect complaint("g\ta\nB\"\t1\n\n\"x\ty\"\t2\n")
    == "line 4: the row has 3 cells, but the header has 2"
  expect complaint("g\ta\tb\n\"open\t1\nx\t2\n")
    == "line 2: the row has 2 cells, but the header has 3"
  expect complaint("a\nB\"\t1\n \nx\t2\n") == "line 3: the row has 1 cell, but most rows have 2"
}

test "a lone CR is refused, whether or not the table is plain" {
  first = each("x\t\"1\"", "B\"\t1")
  second = each("y\rz\t2\n", "y\t2\r\r\n", "y\t2\r")
  expect Sheet.parse("gene\tlevel\n{first}\n{second}") fails :malformed(csv.ParseError {
    line: 3,
    kind: :bare_cr,
  })
}

test "a CSV file that's padded with tabs keeps its own separator" {
  mark = each(",", ";", "|")
  expect swapped("gene{mark}a\n\"x\ty\"{mark}1\nz{mark}\t2\n")
    == "gene{mark}a\nz{mark}\t2\n\"x\ty\"{mark}1\n"
  expect swapped("\"g\"{mark}\ta\n\"x\"{mark}\t1\ny{mark}\t2\n")
    == "\"g\"{mark}\ta\ny{mark}\t2\n\"x\"{mark}\t1\n"
  expect Sheet.parse("gene{mark}a{mark}b\nx{mark}1{mark}\t2\n").values == [[1.0, 2.0]]
  expect complaint("gene{mark}a{mark}b\nx{mark}NA{mark}\t2\n").starts_with("line 2, column 2:")
}

test "the first mistake in the file is the one that's reported" {
  expect complaint("gene,a\nx,NA\ny\",1\n").starts_with("line 2, column 2:")
  expect complaint("gene,a\nx,NA\ny\n").starts_with("line 2, column 2:")
  expect complaint("gene\",a\nx,NA\n") == "line 1: an unquoted cell contains a quote"
}

test "a good line isn't blamed when no separator suits the table" {
  start = "protein,liver;0 h,liver;6 h\nP1;P2,1,2\n"
  expect complaint(start + "P3;P4,3,4\n\"kinase, put") == "line 4: a quote isn't closed"
  expect complaint(start + "P3;P4,3,NA\nP5;P6,5,NA\n")
    == "line 3, column 3: expected a number, but found \"NA\""
}

test "of two mistakes on one line, the one in the later column is reported" {
  header = "protein,liver;0 h,liver;6 h\n"
  expect complaint(header + "P1;P2,1,NA\n").starts_with("line 2, column 3:")
  expect complaint(header + "P1;P2,NA,2\n").starts_with("line 2, column 2:")
  expect complaint(header + "P1;P2;P3,1,NA\n").starts_with("line 2, column 3:")
}

test "a number that's too large or negative still speaks for its separator" {
  header = "protein,liver;0 h,liver;6 h\n"
  expect complaint(header + "P1;P2;P3,2e100,NA\n")
    == "line 2, column 2: 2e100 isn't between -1e100 and 1e100"
  expect complaint(header + "P1;P2;P3,-1,NA\n", Method { log2: true })
    == "line 2, column 2: -1 is negative, which --log2 doesn't allow"
}

test "a wrong separator is blamed if it suits the table, or reads further" {
  // These are the limits that README.md gives.
  expect complaint("symbol|id,a\nTP53|7157,1\nMYC|4609,NA\n").starts_with("line 2, column 2:")
  expect complaint("gene;level, mean\na;1,5\nb;NA\nc;NA\n")
    == "line 3: the row has 1 cell, but the header has 2"
}

test "a negative value has no logarithm, and is reported in its turn" {
  log2 = Method { log2: true }
  expect complaint("gene,early,late\na,1,2\nb,3,-0.5\nc,NA,4\n", log2)
    == "line 3, column 3: -0.5 is negative, which --log2 doesn't allow"
  expect complaint("a\tb\n\nB\"\t-5e-324\t1\n", log2).starts_with("line 3, column 2: -5e-324 is")
  expect complaint("gene,a,b\nx,NA,-1\n", log2).starts_with("line 2, column 2: expected")

  later = each("NA\n", "1e101\n", "1\ny\n", "1\ny\",1,2\n")
  expect complaint("gene,a,b\nx,-1,{later}", log2).starts_with("line 2, column 2: -1 is negative")
}

test "one column can't be scaled, whatever its header's form and its rows' mistakes" {
  scale = Method { scale: true }
  text = each("gene,level\na,1\nb,2\n", "level\na\t1\n", "g\tlevel\nB\"\t1\n", "gene,level\na,NA\n")
  expect complaint(text, scale)
    == "--scale needs at least two columns of measurements, but there's only one"
  expect complaint(each("gene,a,b\nx,-1,2\n", "a\tb\nx\t1\t2\n"), scale) == "accepted"
}

test "minus zero isn't negative" {
  expect Sheet.parse("gene,a,b,c\nx,-0,-0.00,-1e-400\n", Method { log2: true }).values
    == [[0.0, 0.0, 0.0]]
}

test "with tabs, a name may hold more of another separator than its line has of tabs" {
  expect Sheet.parse("gene\tliver, 0 h, rep 1\nkinase, putative\t1.5\n").values == [[1.5]]
}

test "a table whose names all hold another separator is refused, with that one's mistake" {
  expect complaint("db|accession|name,level\nsp|P04637|P53_HUMAN,1.5\nsp|P01106|MYC_HUMAN,4\n")
    == "the cells could be separated by commas or by bars, and tabs or quoted labels settle it. "
      + "With bars, line 2, column 2: expected a number, but found \"P04637\""
  expect complaint("gene,t0,symbol|id\na,-1,TP53|7157\n", Method { log2: true })
    .ends_with("With commas, line 2, column 2: -1 is negative, which --log2 doesn't allow")
}

test "of several other separators, the first of tab, semicolon, bar and comma is named" {
  (marks, separator, named) = each(
    ("|;\t", ",", "commas or by tabs"),
    ("|;", ",", "commas or by semicolons"),
    (",|", ";", "semicolons or by bars"),
    (",", "|", "bars or by commas"),
  )
  expect complaint("g{marks}h{separator}a\nx{marks}y{separator}1.5\n").contains(named)
}

test "another separator has to be in the header and every label, unquoted, once for each column" {
  expect complaint("g|h,a|b,c\nx|y|z,1.5,2\nu|v|w,3.5,4\n").contains("commas or by bars")
  text = each(
    "g|h,a,c\nx|y|z,1.5,2\nu|v|w,3.5,4\n",
    "g|h,\"a|b\",c\nx|y|z,1.5,2\nu|v|w,3.5,4\n",
    "g|h,a|b,c\nx|y|z,1.5,2\nu|v,3.5,4\n",
    "g|h,a|b,c\nx|y|z,1.5,2\n\"u|v|w\",3.5,4\n",
    "g|h,a|b,c\nx|y;z,1.5,2\nu|v;w,3.5,4\n",
    "g|h\ta|b\tc\nx|y|z\t1.5\t2\nu|v|w\t3.5\t4\n",
    "symbol|id,t0,t1\nTP53|7157,1.5,2\nMYC|4609,3.5,4\n",
  )
  expect Sheet.parse(text).values == [[1.5, 2.0], [3.5, 4.0]]
}

test "a table with a mistake of its own is refused for that, even if it's ambiguous too" {
  expect complaint("g|h,a\nx|y,1.5\nu|v,NA\n")
    == "line 3, column 2: expected a number, but found \"NA\""
}

test "the first line is the header, even if it holds numbers" {
  expect swapped("x,0\ny,1\nz,2\n") == "x,0\nz,2\ny,1\n"
  expect swapped("0\t2\ny\t1\t1\nz\t2\t2\n") == "0\t2\nz\t2\t2\ny\t1\t1\n"
}

test "an ambiguous table is refused" {
  expect complaint("symbol|id,level\nTP53|7157,1\n")
    == "line 2, column 2: expected a number, but found \"7157,1\""
}

test "a last column of names isn't clustered in place of the measurements" {
  text = "gene,t0,t1,symbol|id\na,1,2,TP53|7157\nb,50,60,MYC|4609\nc,1,3,EGFR|1956\n"
  expect complaint(text.replace(",", each(",", "\t"))).contains("line 2, column 4: expected")
}

test "the digits after a decimal comma aren't clustered in place of the measurements" {
  value = each("1 234,5", "1\u{202f}234,5", "1'234,5", "\u{2212}1,5")
  text = "gene;t0;t1, mean\na;1;{value}\nb;900;20 000,1\nc;2;1 235,9\n"
  expect complaint(text.replace(";", each(";", "\t"))).contains("line 2, column 3: expected")
}

test "a decimal comma isn't taken for the separator" {
  expect complaint("gene|level, mean\na|1,9\nb|2,1\nc|9,5\n")
    == "line 2, column 2: expected a number, but found \"1,9\""
}

table name_of(separator: u8) -> Str {
  '\t' => "tabs"
  ';'  => "semicolons"
  '|'  => "bars"
  else => "commas"
}

test "a table is split at its own separator, whatever its names hold, or is ambiguous" (seed: u32) {
  mark = each(",", ";", "|", "\t")
  separator: csv.Separator = each(',', ';', '|', '\t')
  table = marked_table(mark, ["0", "250", "-1.5", "2e-3"], seed)
  text = as_csv(table, separator)

  // A name is only quoted if the mark is the separator.
  names = [table[0].join("")] + table[1..].map(row => row[0])
  fewest = names.map(name => name.count(mark)).min() else panic("there's a header")
  if separator != '\t' and mark[0] != separator and fewest >= table[0].size - 1 {
    expect complaint(text).contains("by {name_of(separator)} or by {name_of(mark[0])},")
    return
  }

  sheet = Sheet.parse(text)
  expect sheet.header.cells == table[0] and sheet.rows.map(row => row.cells) == table[1..]
}

test "a number with commas is refused whole, whatever the names hold" (seed: u32) {
  numbers: List<Text> = ["1,5", "-0,25", "1,5e-3", "1.234,5", "1,234.5", "1,234,567"]
  table = marked_table(each(",", ";", "|", "\t"), numbers, seed)
  expect complaint(as_csv(table, each(';', '|', '\t')))
    == "line 2, column 2: expected a number, but found \"{table[1][1]}\""
}

test "after good rows the first bad one is blamed, whatever the names hold" (seed: u32) {
  separator: csv.Separator = each(',', ';', '|', '\t')
  mark = each(",", ";", "|", "\t")

  // Such names are quoted, and a stray quote would make the table plain, and so change its rows.
  if mark == "\t" and separator == '\t' { return }
  table = marked_table(mark, ["0.5", "-1.5", "2.25e-3"], seed)
  width = table[0].size
  bad_row = each(
    as_csv([List.filled(width, "NA")], separator),
    as_csv([List.filled(width + 2, "NA")], separator),
    "\"kinase, put\n",
    "subunit B\"\n",
  )

  // They outnumber the good rows, so that no separator suits the table.
  text = as_csv(table, separator)
    + bad_row
    + as_csv([List.filled(width, "NA")], separator).repeat(table.size)
  line = "line {table.size + 1}"
  expect complaint(text).starts_with("{line}:") or complaint(text).starts_with("{line},")
}

test "a bad last column is named, whatever separator and number it ends in" (seed: u32) {
  separator: csv.Separator = each(',', ';', '|', '\t')
  mark = each(",", ";", "|")
  var table = marked_table(" ", ["0", "250", "-1.5", "2e-3"], seed)
  table[0].push("symbol{mark}id")
  for at, edit row in table[1..] { row.push("{row[0]}{mark}{at}") }

  last = table[1][table[1].size - 1]
  expect complaint(as_csv(table, separator))
    .contains("line 2, column {table[1].size}: expected a number, but found \"{last}\"")
}

fn with_short_header(take table: List<List<Text>>, separator: csv.Separator) -> Text {
  table[0].remove(0)
  as_csv(table, separator)
}

test "with tabs, the cell above the labels may be left out, and stays out" (seed: u32) {
  table = marked_table(each(",", ";", "|", "\t", "\"", "\n"), ["0", "250", "-1.5", "2e-3"], seed)
  text = with_short_header(table, '\t')
  sheet = Sheet.parse(text)
  expect sheet.values == Sheet.parse(as_csv(table, '\t')).values
  expect text_in_order(sheet, List.filled_by(sheet.values.size, row => row)) == text
}

test "with any other separator, a short header is refused" (seed: u32) {
  table = marked_table(" ", ["0", "250", "-1.5", "2e-3"], seed)
  expect Sheet.parse(with_short_header(table, each(',', ';', '|'))) fails _
}

test "under a short header, a bad value is named even if every row has one" (seed: u32) {
  table = marked_table(each(",", ";", "|", "\t"), ["NA", "", "high"], seed)
  expect complaint(with_short_header(table, '\t'))
    == "line 2, column 2: expected a number, but found \"{table[1][1]}\""
}

test "a table with tabs and stray quotes has its own numbers, and keeps each line" (seed: u32) {
  var table = table_with_stray_quotes(["0", "250", "-1.50", " 2e-3"], seed)
  ordinary = Sheet.parse(as_csv(table, '\t'))
  if each(false, true) { table[0].remove(0) }
  mark = each("", "\u{feff}")

  sheet = Sheet.parse(mark + joined(table, "\t", each("\n", "\r\n", "\n\r\n")))
  expect sheet.values == ordinary.values

  table[1..].reverse()
  expect saved_in_reverse(sheet) == mark + joined(table, "\t")
}

// Whether this separator makes the first row as wide as the header, with a number after its label.
fn reads_past_column_2(text: Str, separator: csv.Separator) -> Bool {
  raw = RawTable.split(text, separator)
  cells = raw.rows.first()?.cells else return false
  cells.size == raw.header.cells.size and cells.size >= 2 and cells[1].trim().to_float() is not none
}

test "among stray quotes, a bad value is named even if every row has one" (seed: u32) {
  var table = table_with_stray_quotes([`"1"`, `"2`, "NA", "1,5"], seed)
  if each(false, true) { table[0].remove(0) }
  text = joined(table, "\t", "\n\n")
  message = complaint(text)
  expect message != "accepted"
  if ",;|".bytes.any(mark => reads_past_column_2(text, mark)) { return }
  expect message == "line 3, column 2: expected a number, but found \"{table[1][1]}\""
}

test "with any other separator, stray quotes are refused" (seed: u32) {
  table = table_with_stray_quotes(["0", "250", "-1.5"], seed)
  expect Sheet.parse(joined(table, each(",", ";", "|"))) fails _
}

test "each cell is saved just as it was written, and the saved table is read alike" (seed: u32) {
  separator = each(",", ";", "|", "\t")
  var table = partly_quoted_table(separator, seed)
  mark = if table[0][0].starts_with("\u{feff}") { "\u{feff}" } else { each("", "\u{feff}") }
  text = mark + joined(table, separator, each("\n", "\r\n", "\n\r\n"))

  table[1..].reverse()
  expect swapped(text) == mark + joined(table, separator)
  expect Sheet.parse(swapped(text)).values == Sheet.parse(text).values.reversed()
}

test "a header's own byte-order mark needs no quotes to be told from the file's" {
  opening = each("\n", "\u{feff}")
  expect swapped("{opening}\u{feff}gene,a\nx,1\ny,2\n") == "{opening}\u{feff}gene,a\ny,2\nx,1\n"
  expect swapped("\n\"\u{feff}gene\",a\nx,1\n") == "\"\u{feff}gene\",a\nx,1\n"
}

test "any label survives being written and read" (first: Text, second: Text) {
  var text = "gene,a\n"
  csv.add_exact_row(edit text, [first, "1"], ',')
  csv.add_exact_row(edit text, [second, "2"], ',')
  expect csv.rows(swapped(text), ',') == [["gene", "a"], [second, "2"], [first, "1"]]
}

// The table as it's saved with each of its numbers halved, and its rows in the opposite order.
fn halved(text: Str) -> Text {
  sheet = Sheet.parse(text)
  saved_in_reverse(sheet.with_values(sheet.values.map(row => row.map(value => value / 2.0))))
}

test halved {
  "gene,a,b\n007,1.50, 4\n\"x,y\",-1E3,0\n"  => "gene,a,b\n\"x,y\",-500,0\n007,0.75,2\n"
  "\u{feff}gene;a\r\nTNF-α;1\r\n;2\r\n"      => "\u{feff}gene;a\n;1\nTNF-α;0.5\n"
  "\"a\"\t\"b\"\n\"x\"\t2\t4\n\"y\"\t6\t8\n" => "\"a\"\t\"b\"\n\"y\"\t3\t4\n\"x\"\t1\t2\n"
  "\"a\"\n\"x\"\t2\nsubunit B\"\t4\n"        => "\"a\"\nsubunit B\"\t2\n\"x\"\t1\n"
}

test "with other numbers, the names keep their quotes and the numbers get none" (seed: u32) {
  separator = each(",", ";", "|", "\t")
  var table = partly_quoted_table(separator, seed)
  text = "\u{feff}" + joined(table, separator)

  for edit row in table[1..] {
    for edit cell in row[1..] {
      value = cell.replace(`"`, "").trim().to_float() else panic("it's a number")
      cell = "{value / 2.0}"
    }
  }

  table[1..].reverse()
  expect halved(text) == "\u{feff}" + joined(table, separator)
}

test "any number that's put in a table reads back exactly" (bits: u64, fraction: u32) {
  value = each(F64.from_bits(bits), F64(fraction) / 7e8, 5e-324, 1e100, 0.1 + 0.2, 0.0)
  if not (value.abs() <= 1e100) { return }

  sheet = Sheet.parse("gene,a,b\nx,1,2\n").with_values([[value, -value]])
  expect Sheet.parse(text_in_order(sheet, [0])).values[0].map(read => read.bits())
    == [value.bits(), (-value).bits()]
}

test "damaged input doesn't hang or panic" (position: u16, new_byte: u8?) {
  var input = copy "gene,a,b\r\n\"x,\"\"y\",1.5,-2e3\nz,0,7\n".bytes
  index = Int(position) % input.size
  if new_byte is some(byte) { input[index] = byte } else { input.truncate(index) }
  _ = tasks.isolated(
    limits: tasks.Limits { cpu: :total(1s), memory: 1 << 28 },
    () => complaint(input.utf8_lossy()).size,
  )
}
