part of separators

proof fn record_has_one_cell(record: [u8], separator: u8) {
  require not record.has(separator)
  claim every limit: Int {
    if csv.is_record(record, separator, limit) { csv.is_record(record, separator, 1) }
  }
}

proof fn skipping_adds_no_byte(text: [u8], byte: u8) {
  require not text.has(byte)
  claim not csv.skip_to_record(text, false).has(byte)
}

// A table of several columns holds its separator.
proof fn separator_is_in(text: Str, separator: csv.Separator) {
  claim if csv.rows(text, separator) returns table and is_ordinary_table(table) {
    text.has(separator)
  }

  if not text.has(separator) {
    body = csv.without_bom(text, true)
    skipping_adds_no_byte(body, separator)
    record_has_one_cell(csv.skip_to_record(body, false), separator)
  }
}
