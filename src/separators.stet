// Works out what separates a table's cells. Names may hold any separator, as "liver, 0 h" and
// "sp|P04637|P53_HUMAN" do, so counting them won't do. It's the numbers that show the real one.
import csv
import ./raw_table { RawTable }

// The comma comes last, since in a row such as a;1,5 it may be part of a number.
const in_order: [csv.Separator; 4] = ['\t', ';', '|', ',']

// A header and at least one row. Each row has this many cells, and ends in a number.
pub spec fn ends_in_numbers_at(table: [List<Text>], width: Int) -> Bool {
  table.size >= 2 and width >= 2 and every row in table[1..] {
    row.size == width and row[row.size - 1].trim().to_float() is not none
  }
}

// The same, where the rows are as wide as the header.
pub spec fn ends_in_numbers(table: [List<Text>]) -> Bool {
  table.size > 0 and ends_in_numbers_at(table, table[0].size)
}

pub fn choose(text: Str) -> csv.Separator {
  claim if csv.rows(text, '\t') returns table and ends_in_numbers(table) { result == '\t' }
  claim if RawTable.split(text, '\t') returns table
      and table.error is none
      and ends_in_numbers_at(table.rows, table.width())
      and not is_csv(text) {
    result == '\t'
  }

  tabbed = RawTable.split(text, '\t')
  if fits(tabbed) and (tabbed.is_ordinary() or not is_csv(text)) { return '\t' }
  for separator in in_order[1..] {
    if fits(RawTable.split(text, separator)) { return separator }
  }

  // The table will be refused, so this only decides which mistake is reported.
  var best = likeliest(text, tabbed), furthest = reach(RawTable.split(text, best))
  for separator in in_order {
    reached = reach(RawTable.split(text, separator))
    if reached > furthest { (best, furthest) = (separator, reached) }
  }

  best
}

// The row and the column at which a table stops being good. A row's width comes before its cells.
fn reach(table: RawTable) -> (Int, Int) {
  width = table.width()
  if width < 2 { return (0, 0) }
  for at in 1..table.rows.size {
    cells = table.rows[at]
    if cells.size != width { return (at, 0) }
    for column in 1..width {
      if not is_number(cells[column].trim()) { return (at, column) }
    }
  }

  (table.rows.size, 0)
}

// Decides between separators that read equally far. The library's guess only knows ordinary tables.
fn likeliest(text: Str, tabbed: RawTable) -> csv.Separator {
  if not tabbed.is_ordinary() and has_columns(tabbed) { '\t' } else { csv.guess_separator(text) }
}

// Whether it should have several columns, and its separator divides at least half of the rows.
fn has_columns(table: RawTable) -> Bool {
  if table.width() < 2 { return false }
  rows = table.rows[1..]
  2 * rows.count(row => row.size > 1) >= rows.size
}

// Whether every row fits a separator other than the tab. Any tabs are then taken to be padding.
pub fn is_csv(text: Str) -> Bool {
  fits_every_row(text, ';') or fits_every_row(text, '|') or fits_every_row(text, ',')
}

fn fits_every_row(text: Str, separator: csv.Separator) -> Bool {
  claim result == (csv.rows(text, separator) returns cells and ends_in_numbers(cells))

  table = csv.rows(text, separator) catch _ { return false }
  table.size >= 2
    and table[0].size >= 2
    and table[1..].all(row => row.size == table[0].size and is_number(row[row.size - 1].trim()))
}

// Whether at least half of the rows have the right width and end in a number. Half is enough so
// that a table with mistakes, such as missing values, still gets its own separator.
fn fits(table: RawTable) -> Bool {
  claim if table.error is none and ends_in_numbers_at(table.rows, table.width()) { result }

  width = table.width()
  if table.error is not none or table.rows.size < 2 or width < 2 { return false }

  rows = table.rows[1..]
  2 * rows.count(row => row.size == width and looks_like_number(row[width - 1])) >= rows.size
}

// This includes 1,5 and 1,234.5, so that they're refused, and not cut in two.
fn looks_like_number(cell: Str) -> Bool {
  text = cell.trim()
  is_number(text) or has_decimal_comma(text) or has_thousands_commas(text)
}

fn is_number(text: Str) -> Bool { text.to_float() is not none }

fn has_decimal_comma(text: Str) -> Bool {
  (whole, some(fraction)) = text.cut(',') else return false
  is_number("{whole.replace(".", "")}.{fraction}")
}

fn has_thousands_commas(text: Str) -> Bool {
  (whole, _) = text.cut('.')
  (first, some(rest)) = whole.trim_prefix("-").cut(',') else return false
  first.size <= 3
    and rest.split(',').all(group => group.size == 3)
    and is_number(text.replace(",", ""))
}

spec fn count_outside_quotes(cells: [Text], quoted: [Bool], mark: u8) -> Int {
  range_list(0, cells.size).sum(at => {
    if quoted.get(at) == false { cells[at].bytes.count(byte => byte == mark) } else { 0 }
  })
}

// Whether the header and every label hold this mark, outside quotes, at least as many times as
// there are columns of measurements.
spec fn names_hold(table: [List<Text>], quoted: [List<Bool>], mark: u8) -> Bool {
  table.size > 0
    and quoted.size == table.size
    and count_outside_quotes(table[0], quoted[0], mark) >= table[0].size - 1
    and every at in 1..table.size {
      quoted[at].first() == false
        and table[at].first() is some(label)
        and label.bytes.count(byte => byte == mark) >= table[0].size - 1
    }
}

// Whether what looks like a label may really be a whole row, with another separator.
pub spec fn is_ambiguous(table: [List<Text>], quoted: [List<Bool>], separator: u8) -> Bool {
  separator != '\t'
    and any mark in "\t;|,".bytes { mark != separator and names_hold(table, quoted, mark) }
}

// The first other separator that makes this good table ambiguous.
pub fn rival(
  table: [List<Text>],
  quoted: [List<Bool>],
  separator: csv.Separator,
) -> csv.Separator? {
  proved require table.size > 0 and quoted.size == table.size
  proved require every at, cells in table { cells.size > 0 and quoted[at].size == cells.size }
  claim (result is not none) == is_ambiguous(table, quoted, separator)

  if separator == '\t' { return none }
  for other in in_order {
    if other != separator and could_be_split_at(table, quoted, other) { return other }
  }

  none
}

fn could_be_split_at(table: [List<Text>], quoted: [List<Bool>], other: csv.Separator) -> Bool {
  proved require table.size > 0 and quoted.size == table.size
  proved require every at, cells in table { cells.size > 0 and quoted[at].size == cells.size }
  claim result == names_hold(table, quoted, other)

  columns = table[0].size - 1
  var in_header = 0
  for at, cell in table[0] {
    if not quoted[0][at] { in_header += cell.bytes.count(byte => byte == other) }
  }

  if in_header < columns { return false }
  for at in 1..table.size {
    if quoted[at][0] or table[at][0].bytes.count(byte => byte == other) < columns { return false }
  }

  true
}
