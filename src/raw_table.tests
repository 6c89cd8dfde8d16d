import ./sample_tables {
  as_csv, complaint, joined, marked_table, saved_in_reverse, swapped, table_with_stray_quotes,
}
import ./sheet { Sheet }
import ./writing { text_in_order }

test "the first line is the header, even if it holds numbers" {
  expect swapped("x,0\ny,1\nz,2\n") == "x,0\nz,2\ny,1\n"
  expect swapped("0\t2\ny\t1\t1\nz\t2\t2\n") == "0\t2\nz\t2\t2\ny\t1\t1\n"
}

// R's header

test "a header of one cell may be short, even if it's empty" {
  expect swapped("l\n\t2") == "l\n\t2\n"
  expect swapped("\"level\"\r\n\"a\"\t1\r\n\"b\"\t2\r\n") == "\"level\"\n\"b\"\t2\n\"a\"\t1\n"
  expect swapped("\"\"\na\t1\nb\t2\n") == "\"\"\nb\t2\na\t1\n"
}

test "a header is short only if more than half of the rows have one cell more" {
  expect complaint("a\tb\nx\t1\ny\t1\t2\nz\t1\t2\n")
    == "line 2: the row has 2 cells, but most rows have 3"
  expect complaint("a\tb\nx\t1\ny\t1\t2\n") == "line 3: the row has 3 cells, but the header has 2"
  expect complaint("a\tb\nx\t1\t2\t3\n") == "line 2: the row has 4 cells, but the header has 2"
  expect complaint("gene,level\na,1,5\nb,2,5\n")
    == "line 2: the row has 3 cells, but the header has 2"
}

test "a mistake under a short header is reported with its place" {
  start = "\"early\"\t\"late\"\n\"d\"\t16\t0\n"
  expect complaint(start + "\"b\"\t-3\thigh\n\"c\"\t12\t0\n")
    == "line 3, column 3: expected a number, but found \"high\""
  expect complaint(start + "\"b\"\t-3\t4\n\"c\"\t12\n\"a\"\t0\t0\n")
    == "line 4: the row has 2 cells, but most rows have 3"
}

fn with_short_header(take table: List<List<Text>>, separator: csv.Separator) -> Text {
  table[0].remove(0)
  as_csv(table, separator)
}

test "with tabs, the cell above the labels may be left out, and stays out" (seed: u32) {
  table = marked_table(each(",", ";", "|", "\t", "\"", "\n"), ["0", "250", "-1.5", "2e-3"], seed)
  text = with_short_header(table, '\t')
  sheet = Sheet.parse(text)
  expect sheet.values == Sheet.parse(as_csv(table, '\t')).values
  expect text_in_order(sheet, List.filled_by(sheet.values.size, row => row)) == text
}

test "with any other separator, a short header is refused" (seed: u32) {
  table = marked_table(" ", ["0", "250", "-1.5", "2e-3"], seed)
  expect Sheet.parse(with_short_header(table, each(',', ';', '|'))) fails _
}

test "under a short header, a bad value is named even if every row has one" (seed: u32) {
  table = marked_table(each(",", ";", "|", "\t"), ["NA", "", "high"], seed)
  expect complaint(with_short_header(table, '\t'))
    == "line 2, column 2: expected a number, but found \"{table[1][1]}\""
}

// Plain tables

test "one stray quote makes every quote an ordinary character" {
  label = each(`subunit B"`, `"novel" kinase`, `"subunit B\""`, `"open`)
  header = each("gene\tlevel", "\"level\"")
  expect swapped("{header}\n\"x\"\t2\n{label}\t1") == "{header}\n{label}\t1\n\"x\"\t2\n"
  expect complaint("{header}\nx\t\"2\"\n{label}\t1\n")
    == "line 2, column 2: expected a number, but found \"\"2\"\""
  expect Sheet.parse("{header}\n{label}\t16\n\"b\"\t-3\n\"c\"\t12\n").values
    == [[16.0], [-3.0], [12.0]]
}

test "with tabs, quotes that all follow CSV's rules are still quoting" {
  label = "\"two\nlines\tand \"\"quotes\"\"\""
  expect swapped("gene\tlevel\n{label}\t\"7\"\nx\t2\n") == "gene\tlevel\nx\t2\n{label}\t\"7\"\n"

  // This is the limit that README.md gives.
  expect Sheet.parse("gene\tlevel\n\"open\t1\nB\"\t2\n").rows.map(row => row.cells)
    == [["open\t1\nB", "2"]]
}

test "a row of the wrong width in a plain table is reported with its line" {
  expect complaint("g\ta\nB\"\t1\n\n\"x\ty\"\t2\n")
    == "line 4: the row has 3 cells, but the header has 2"
  expect complaint("g\ta\tb\n\"open\t1\nx\t2\n")
    == "line 2: the row has 2 cells, but the header has 3"
  expect complaint("a\nB\"\t1\n \nx\t2\n") == "line 3: the row has 1 cell, but most rows have 2"
}

test "a lone CR is refused, whether or not the table is plain" {
  first = each("x\t\"1\"", "B\"\t1")
  second = each("y\rz\t2\n", "y\t2\r\r\n", "y\t2\r")
  expect Sheet.parse("gene\tlevel\n{first}\n{second}") fails :malformed(csv.ParseError {
    line: 3,
    kind: :bare_cr,
  })
}

test "a table with tabs and stray quotes has its own numbers, and keeps each line" (seed: u32) {
  var table = table_with_stray_quotes(["0", "250", "-1.50", " 2e-3"], seed)
  ordinary = Sheet.parse(as_csv(table, '\t'))
  if each(false, true) { table[0].remove(0) }
  mark = each("", "\u{feff}")

  sheet = Sheet.parse(mark + joined(table, "\t", each("\n", "\r\n", "\n\r\n")))
  expect sheet.values == ordinary.values

  table[1..].reverse()
  expect saved_in_reverse(sheet) == mark + joined(table, "\t")
}

// Whether this separator makes the first row as wide as the header, with a number after its label.
fn reads_past_column_2(text: Str, separator: csv.Separator) -> Bool {
  raw = RawTable.split(text, separator)
  cells = raw.rows.first()?.cells else return false
  cells.size == raw.header.cells.size and cells.size >= 2 and cells[1].trim().to_float() is not none
}

test "among stray quotes, a bad value is named even if every row has one" (seed: u32) {
  var table = table_with_stray_quotes([`"1"`, `"2`, "NA", "1,5"], seed)
  if each(false, true) { table[0].remove(0) }
  text = joined(table, "\t", "\n\n")
  message = complaint(text)
  expect message != "accepted"
  if ",;|".bytes.any(mark => reads_past_column_2(text, mark)) { return }
  expect message == "line 3, column 2: expected a number, but found \"{table[1][1]}\""
}

test "with any other separator, stray quotes are refused" (seed: u32) {
  table = table_with_stray_quotes(["0", "250", "-1.5"], seed)
  expect Sheet.parse(joined(table, each(",", ";", "|"))) fails _
}
