// A file's text, split into rows of cells. Nothing here asks whether a cell is a number.
import csv

pub type RawTable {
  pub readonly separator: csv.Separator,
  pub readonly is_plain: Bool,  // Whether a quote is an ordinary character, and not CSV's quoting.
  pub readonly rows: List<List<Text>>,  // The first is the header.
  pub readonly lines: List<Size>,  // The line that each row starts on.
  pub readonly error: csv.ParseError?,  // What stopped the reading after these rows.
}
  claim @lines.size == @rows.size

// The cells of a file, as the csv library defines them, with none of this program's code.
pub spec fn cells_in(text: [u8], separator: u8) -> [List<List<u8>>] {
  csv.table_of(csv.without_bom(text, true), separator)
}

// The lines of a file, apart from the blank ones.
pub spec fn lines_in(text: Str) -> [Str] { text.lines().filter(line => line.size > 0) }

// Whether these rows are those lines, each divided at its tabs.
pub spec fn are_lines_of(rows: [List<Text>], text: Str) -> Bool {
  rows.size == lines_in(text).size
    and every at, line in lines_in(text) { rows[at] == line.parts('\t') }
}

pub spec fn has_no_lone_cr(text: Str) -> Bool {
  every line in text.lines() { not line.has('\r') }
}

// A table with tabs is plain throughout if any of its quotes breaks CSV's rules.
pub fn RawTable.split(text: Str, separator: csv.Separator) -> RawTable {
  // It's only plain if it has tabs and isn't valid CSV.
  claim if result.error is none {
    if csv.rows(text, separator) returns table {
      not result.is_plain and result.rows == table
    } else {
      result.is_plain and separator == '\t'
    }
  }

  claim if separator == '\t' and (csv.rows(text, '\t') fails _) and has_no_lone_cr(text) {
    result.error is none and every table: List<List<Text>> {
      if are_lines_of(table, text) { table == result.rows }
    }
  }

  quoted = split_as_csv(text, separator)
  if separator != '\t' { return quoted }
  error = quoted.error else return quoted
  plain = split_plainly(text)

  // A lone CR stops both readings, and says nothing against the quotes before it.
  if plain.error is not none and error.kind is :bare_cr { quoted } else { plain }
}

fn split_as_csv(text: Str, separator: csv.Separator) -> RawTable {
  claim result.separator == separator and not result.is_plain
  claim if csv.rows(text, separator) returns table {
    result.error is none and result.rows == table
  } else {
    result.error is not none
  }

  claim if result.error is none { csv.has_same_cells(result.rows, cells_in(text, separator)) }

  var reader = csv.reader(text, separator), rows = List<List<Text>>(), lines = List<Size>()
  spec limit = reader.max_cells
  loop {
    spec whole = cells_in(text, separator)

    invariant not reader.has_failed() and reader.names.size == 0 and reader.max_cells == limit
    invariant csv.is_table(csv.without_bom(text, true), separator, limit)
      == csv.is_table(reader.remaining(), separator, limit)

    invariant csv.has_same_cells(rows, whole[..rows.size])
    invariant whole[rows.size..] == csv.table_of(reader.remaining(), separator)

    has_row = reader.next() catch error {
      return RawTable { separator, is_plain: false, rows, lines, error }
    }

    if not has_row {
      return RawTable { separator, is_plain: false, rows, lines, error: none }
    }

    rows.push(reader.row)
    lines.push(reader.line)
  }
}

fn split_plainly(text: Str) -> RawTable {
  claim result.separator == '\t' and result.is_plain
  claim (result.error is none) == has_no_lone_cr(text)
  claim if result.error is none { are_lines_of(result.rows, text) }

  var rows = List<List<Text>>(), lines = List<Size>()
  for at, line in text.lines() {
    spec done = text.lines()[..at].filter(each => each.size > 0)

    invariant rows.size == done.size and every k, each in done { rows[k] == each.parts('\t') }

    if line.has('\r') {
      error = csv.ParseError { line: at + 1, kind: :bare_cr }
      return RawTable { separator: '\t', is_plain: true, rows, lines, error }
    }

    if line.is_empty() { continue }
    rows.push(line.split('\t').map(cell => copy cell))
    lines.push(at + 1)
  }

  RawTable { separator: '\t', is_plain: true, rows, lines, error: none }
}

pub fn RawTable.into_rows(take self) -> List<List<Text>> { @rows }

// Whether it has neither of the forms that only a table with tabs may have.
pub fn RawTable.is_ordinary(self) -> Bool { not @is_plain and not @has_short_header() }

fn RawTable.header_size(self) -> Size {
  if @rows.is_empty() { 0 } else { @rows[0].size }
}

// R's write.table puts no cell above the labels. That's only allowed with tabs, since the extra
// cell in a row such as a,1,5 may come from a decimal comma.
pub fn RawTable.has_short_header(self) -> Bool {
  if @separator != '\t' or @rows.is_empty() { return false }
  rows = @rows[1..]
  2 * rows.count(row => row.size == @header_size() + 1) > rows.size
}

// How many cells each row below the header should have.
pub fn RawTable.width(self) -> Size {
  if @has_short_header() { @header_size() + 1 } else { @header_size() }
}
