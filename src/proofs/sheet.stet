part of sheet

proof fn good_table_has_good_rows(raw: RawTable, method: Method) {
  spec rows = cells_of(raw.rows)
  spec is_good =
    is_heat_map(raw.cells(), method) or raw.separator == '\t' and is_r_heat_map(raw.cells(), method)
  claim if is_good { are_good_rows(rows, raw.width(), method) }
  claim if is_good { separators.end_in_numbers(rows, raw.width()) }
}

proof fn good_rows_make_sheet(raw: RawTable, method: Method) {
  require are_good_rows(cells_of(raw.rows), raw.width(), method)
  claim every row in raw.rows { row.cells.size == raw.width() }
  claim raw.header_and_rows() == [raw.header] + raw.rows
}
