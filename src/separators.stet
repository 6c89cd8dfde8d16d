// Works out what separates a table's cells. Names may hold any separator, as "liver, 0 h" and
// "sp|P04637|P53_HUMAN" do, so counting them won't do. It's the numbers that show the real one.
part proofs/separators

import csv
import ./raw_table { RawTable }
import ./row { cells_of }

// The comma comes last, since in a row such as a;1,5 it may be part of a number.
pub const in_order: [csv.Separator; 4] = ['\t', ';', '|', ',']

// At least one row. Each has this many cells, and ends in a number.
pub spec fn end_in_numbers(rows: [List<Text>], width: Int) -> Bool {
  rows.size >= 1 and width >= 2 and every cells in rows {
    cells.size == width and cells[cells.size - 1].trim().to_float() is not none
  }
}

// A header, and then such rows that are as wide as it.
spec fn is_ordinary_table(table: [List<Text>]) -> Bool {
  table.size > 0 and end_in_numbers(table[1..], table[0].size)
}

// Splits the text at the first separator that suits it, or returns none if none does.
pub fn split(text: Str) -> RawTable? {
  claim if result is some(raw) { raw.is_split_of(text) }
  claim if csv.rows(text, '\t') returns table and is_ordinary_table(table) {
    result?.separator == '\t'
  }

  // Tabs are always tried. They win if every row ends in a number, even in R's form or a plain one,
  // unless another separator overrules that form.
  claim RawTable.split(text, '\t') returns _
  claim if RawTable.split(text, '\t') returns raw
      and raw.error is none
      and end_in_numbers(cells_of(raw.rows), raw.width())
      and not has_reading_without_tabs(text) {
    result?.separator == '\t'
  }

  claim if has_reading_without_tabs(text) { result is some(raw) and raw.is_ordinary() }

  tabbed = RawTable.split(text, '\t')
  prove if csv.rows(text, '\t') returns table and is_ordinary_table(table) {
    end_in_numbers(cells_of(tabbed.rows), tabbed.header.cells.size)
      and (every at, row in tabbed.rows { row.cells.size == cells_of(tabbed.rows)[at].size })
      and tabbed.is_ordinary()
  }

  if half_of_rows_end_in_number(tabbed)
      and (tabbed.is_ordinary() or not has_reading_without_tabs(text)) {
    return tabbed
  }

  for separator in in_order[1..] {
    proof separator_is_in(text, separator)
    if not text.has(separator) { continue }  // This saves splitting the text to find one column.
    raw = RawTable.split(text, separator)
    if half_of_rows_end_in_number(raw) { return raw }
  }

  none
}

// What it takes for a separator to suit a table. A row only counts if it has the right width. Half
// is enough so that a table with mistakes, such as missing values, still gets its own separator.
fn half_of_rows_end_in_number(raw: RawTable) -> Bool {
  claim if raw.error is none and end_in_numbers(cells_of(raw.rows), raw.width()) { result }

  width = raw.width()
  if raw.error is not none or raw.rows.is_empty() or width < 2 { return false }

  good = raw.rows.count(row => row.cells.size == width and looks_like_number(row.cells[width - 1]))
  2 * good >= raw.rows.size
}

// Whether another separator than the tab makes every row as wide as the header and end in a number.
// That's what it takes to overrule R's header or a plain table, whose tabs are then only padding.
pub fn has_reading_without_tabs(text: Str) -> Bool {
  claim result == any separator in in_order {
    separator != '\t' and every_row_ends_in_number(text, separator)
  }

  for separator in in_order[1..] {
    if every_row_ends_in_number(text, separator) { return true }
  }

  false
}

fn every_row_ends_in_number(text: Str, separator: csv.Separator) -> Bool {
  claim result == (csv.rows(text, separator) returns cells and is_ordinary_table(cells))

  table = csv.rows(text, separator) catch _ { return false }
  table.size >= 2
    and table[0].size >= 2
    and table[1..].all(row => row.size == table[0].size and is_number(row[row.size - 1].trim()))
}

// This includes 1,5 and 1,234.5, so that they're refused, and not cut in two.
fn looks_like_number(cell: Str) -> Bool {
  text = cell.trim()
  is_number(text) or has_decimal_comma(text) or has_thousands_commas(text)
}

pub fn is_number(text: Str) -> Bool { text.to_float() is not none }

fn has_decimal_comma(text: Str) -> Bool {
  (whole, some(fraction)) = text.cut(',') else return false
  is_number("{whole.replace(".", "")}.{fraction}")
}

fn has_thousands_commas(text: Str) -> Bool {
  (whole, _) = text.cut('.')
  (first, some(rest)) = whole.trim_prefix("-").cut(',') else return false
  first.size <= 3
    and rest.split(',').all(group => group.size == 3)
    and is_number(text.replace(",", ""))
}
