// Whether a table that's good with one separator may have been meant for another.
import csv
import ./separators

spec fn count_outside_quotes(cells: [Text], quoted: [Bool], mark: u8) -> Int {
  range_list(0, cells.size).sum(at => {
    if quoted.get(at) == false { cells[at].bytes.count(byte => byte == mark) } else { 0 }
  })
}

// Whether the header and every label hold this mark, outside quotes, at least as many times as
// there are columns of measurements.
spec fn names_hold(table: [List<Text>], quoted: [List<Bool>], mark: u8) -> Bool {
  table.size > 0
    and quoted.size == table.size
    and count_outside_quotes(table[0], quoted[0], mark) >= table[0].size - 1
    and every at in 1..table.size {
      quoted[at].first() == false
        and table[at].first() is some(label)
        and label.bytes.count(byte => byte == mark) >= table[0].size - 1
    }
}

// Whether what looks like a label may really be a whole row, with another separator.
pub spec fn is_ambiguous(table: [List<Text>], quoted: [List<Bool>], separator: u8) -> Bool {
  separator != '\t'
    and any mark in "\t;|,".bytes { mark != separator and names_hold(table, quoted, mark) }
}

// The first other separator that makes this good table ambiguous.
pub fn rival(
  table: [List<Text>],
  quoted: [List<Bool>],
  separator: csv.Separator,
) -> csv.Separator? {
  proved require table.size > 0 and quoted.size == table.size
  proved require every at, cells in table { cells.size > 0 and quoted[at].size == cells.size }
  claim (result is not none) == is_ambiguous(table, quoted, separator)

  if separator == '\t' { return none }
  for other in separators.in_order {
    if other != separator and could_be_split_at(table, quoted, other) { return other }
  }

  none
}

fn could_be_split_at(table: [List<Text>], quoted: [List<Bool>], other: csv.Separator) -> Bool {
  proved require table.size > 0 and quoted.size == table.size
  proved require every at, cells in table { cells.size > 0 and quoted[at].size == cells.size }
  claim result == names_hold(table, quoted, other)

  columns = table[0].size - 1
  var in_header = 0
  for at, cell in table[0] {
    if not quoted[0][at] { in_header += cell.bytes.count(byte => byte == other) }
  }

  if in_header < columns { return false }
  for at in 1..table.size {
    if quoted[at][0] or table[at][0].bytes.count(byte => byte == other) < columns { return false }
  }

  true
}
