// Whether a table that's good with one separator may have been meant for another.
import csv
import ./row { Row }
import ./separators

spec fn count_outside_quotes(row: Row, mark: u8) -> Int {
  range_list(0, row.cells.size).sum(at => {
    if row.quoted.get(at) == false { row.cells[at].bytes.count(byte => byte == mark) } else { 0 }
  })
}

// Whether the header and every label hold this mark, outside quotes, at least as many times as
// there are columns of measurements.
spec fn names_hold(header: Row, rows: [Row], mark: u8) -> Bool {
  count_outside_quotes(header, mark) >= header.cells.size - 1 and every row in rows {
    row.quoted.first() == false
      and row.cells.first() is some(label)
      and label.bytes.count(byte => byte == mark) >= header.cells.size - 1
  }
}

// Whether what looks like a label may really be a whole row, with another separator.
pub spec fn is_ambiguous(header: Row, rows: [Row], separator: u8) -> Bool {
  separator != '\t'
    and any mark in "\t;|,".bytes { mark != separator and names_hold(header, rows, mark) }
}

// The first other separator that makes this good table ambiguous.
pub fn rival(header: Row, rows: [Row], separator: csv.Separator) -> csv.Separator? {
  proved require every row in rows { row.cells.size > 0 }
  claim (result is not none) == is_ambiguous(header, rows, separator)

  if separator == '\t' { return none }
  for other in separators.in_order {
    if other != separator and could_be_split_at(header, rows, other) { return other }
  }

  none
}

fn could_be_split_at(header: Row, rows: [Row], other: csv.Separator) -> Bool {
  proved require every row in rows { row.cells.size > 0 }
  claim result == names_hold(header, rows, other)

  columns = header.cells.size - 1
  var in_header = 0
  for at, cell in header.cells {
    if not header.quoted[at] { in_header += cell.bytes.count(byte => byte == other) }
  }

  if in_header < columns { return false }
  for row in rows {
    if row.quoted[0] or row.cells[0].bytes.count(byte => byte == other) < columns { return false }
  }

  true
}
