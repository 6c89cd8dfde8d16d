// That a strict CSV reader finds just the saved rows in a saved table.
part of writing

proof fn lines_read_back(rows: [Row], separator: csv.Separator) {
  require every row in rows { row.is_valid_csv(separator) }
  decreases rows.size

  spec end = Reading {}.after(lines_of(rows, separator), separator)
  claim end == Reading { rows: end.rows } and csv.has_same_cells(cells_of(rows), end.rows)

  if rows.last() is some(last) {
    earlier = rows[..rows.size - 1]
    line = last.spelling(separator) + "\n"
    lines_read_back(earlier, separator)
    reads_in_turn(Reading {}, lines_of(earlier, separator), line, separator)
    line_reads_back(Reading {}.after(lines_of(earlier, separator), separator).rows, last, separator)
  }
}

proof fn text_reads_back(sheet: Sheet, order: [Int]) {
  require every row in order { 0 <= row < sheet.rows.size }

  spec rows = saved_rows(sheet, order)
  spec lines = lines_of(rows, sheet.separator)
  claim is_saved_as(sheet, opening(sheet) + lines, order)

  if sheet.is_plain { return }
  lines_read_back(rows, sheet.separator)
  if opening(sheet) == "\n" {
    reads_in_turn(Reading {}, "\n", lines, sheet.separator)
  } else if opening(sheet) == "" {
    rest = "\n" + lines_of(rows[1..], sheet.separator)
    mark_comes_from_first_cell(sheet.header, sheet.header.cells.size, sheet.separator, rest)
  }
}
