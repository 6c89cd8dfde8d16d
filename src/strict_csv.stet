// What a strict CSV reader finds in a file, for the claim about saved tables. It follows RFC 4180,
// except that every line ends in LF and blank lines are skipped. The program never runs this.
//
// The csv library has such a definition too, but its steps are private, and its lemmas only cover
// cells that are quoted just where they need it. The tests compare the two.
import csv

pub type Place = line_start | cell_start | in_bare_cell | in_quotes | after_quote | malformed

// How far a reader has got.
pub spec data Reading {
  place: Place = :line_start,
  rows: List<List<List<u8>>> = [],
  cells: List<List<u8>> = [],  // The finished cells of the next row.
  cell: List<u8> = [],
}

spec fn Reading.after_byte(self, byte: u8, separator: u8) -> Reading {
  longer = @cell + [byte]
  match (@place, byte) {
    (:malformed, _) | (:line_start, '\n') => self
    (:line_start | :cell_start, '"') => Reading { ..self, place: :in_quotes }
    (:in_quotes, '"') => Reading { ..self, place: :after_quote }
    (:in_quotes, _) | (:after_quote, '"') => Reading { ..self, place: :in_quotes, cell: longer }
    (_, '\n') => Reading { rows: @rows + [@cells + [@cell]] }
    _ if byte == separator => Reading { place: :cell_start, rows: @rows, cells: @cells + [@cell] }
    (:after_quote, _) | (_, '"' | '\r') => Reading { place: :malformed }
    else => Reading { ..self, place: :in_bare_cell, cell: longer }
  }
}

pub spec fn Reading.after(self, text: [u8], separator: u8) -> Reading {
  decreases text.size

  last = text.last() else return self
  @after(text[..text.size - 1], separator).after_byte(last, separator)
}

// The cells of each of the file's rows, or none if it breaks CSV's rules.
pub spec fn table_in(text: [u8], separator: u8) -> [List<List<u8>>]? {
  end = Reading {}.after(csv.without_bom(text, true), separator)
  if end.place is :line_start { end.rows } else { none }
}
