// The numbers in a table's cells: which are allowed, and how they're read and written.
import ./method { Method }
import ./mistakes { BadCell, Mistake }
import ./raw_table { RawTable }
import ./row { cells_of }

// Far beyond any real measurement, and small enough that no sum of squares can overflow.
const max_magnitude = 1e100

// Whether these are the numbers that the cells after the label spell, and all are within range.
pub spec fn are_read_from(values: [F64], cells: [Text]) -> Bool {
  values.size + 1 == cells.size and every at, value in values {
    identical(cells[at + 1].trim().to_float(), some(value)) and value.abs() <= 1e100
  }
}

spec fn is_measurement(cell: Str, method: Method) -> Bool {
  cell.trim().to_float() is some(value)
    and value.abs() <= 1e100
    and (value >= 0.0 or not method.log2)
}

spec fn is_row(cells: [Text], width: Int, method: Method) -> Bool {
  cells.size == width and every column in 1..cells.size { is_measurement(cells[column], method) }
}

// At least one row. Each has this many cells: a label and at least one measurement, or two if
// they're to be scaled.
pub spec fn are_good_rows(rows: [List<Text>], width: Int, method: Method) -> Bool {
  rows.size >= 1
    and width >= (if method.scale { 3 } else { 2 })
    and every cells in rows { is_row(cells, width, method) }
}

pub spec fn is_heat_map(table: [List<Text>], method: Method) -> Bool {
  table.size > 0 and are_good_rows(table[1..], table[0].size, method)
}

// R's write.table puts no cell above the labels.
pub spec fn is_r_heat_map(table: [List<Text>], method: Method) -> Bool {
  table.size > 0 and are_good_rows(table[1..], table[0].size + 1, method)
}

// Reads the numbers in each row, or fails with the mistake that comes first in the file. What the
// method can't compare is a mistake like any other, so that it's reported in its turn.
pub fn values_in(raw: RawTable, method: Method) -> List<List<F64>> {
  claim succeeds == (raw.error is none and are_good_rows(cells_of(raw.rows), raw.width(), method))
  claim if succeeds {
    result.size == raw.rows.size
      and every at, numbers in result { are_read_from(numbers, raw.rows[at].cells) }
  }

  claim if succeeds {
    every numbers in result {
      (numbers.size >= 2 or not method.scale)
        and (not method.log2 or every value in numbers { value >= 0.0 })
    }
  }

  width = raw.width()
  if width == 1 { fail Mistake.no_measurements }
  if method.scale and width == 2 { fail Mistake.too_narrow_to_scale }

  var values = List<List<F64>>()
  for at, row in raw.rows {
    cells = row.cells
    if cells.size != width {
      if raw.has_short_header() {
        fail Mistake.unlike_most_rows(raw.lines[at], cells.size, width)
      }

      fail Mistake.wrong_width(raw.lines[at], cells.size, width)
    }

    values.push(values_in_row(cells, raw.lines[at], method))
  }

  if raw.error is some(error) { fail Mistake.malformed(error) }
  if values.is_empty() { fail Mistake.no_rows }
  values
}

// Reads every cell but the first, which is the label.
fn values_in_row(cells: [Text], line: Size, method: Method) -> List<F64> {
  proved require cells.size > 0
  claim if succeeds { are_read_from(result, cells) }
  claim succeeds == every at in 1..cells.size { is_measurement(cells[at], method) }

  var values = List<F64>()
  for at in 1..cells.size {
    text = cells[at]
    value =
      text.trim().to_float() else fail Mistake.not_a_number(BadCell { line, column: at + 1, text })
    if value.abs() > max_magnitude {
      fail Mistake.too_large(BadCell { line, column: at + 1, text })
    }

    if method.log2 and value < 0.0 {
      fail Mistake.negative(BadCell { line, column: at + 1, text })
    }

    values.push(value)
  }

  values
}

// The shortest text that reads back as this very number.
pub fn exact_text(value: F64) -> Text {
  claim identical(result.trim().to_float(), some(value)) and value.abs() <= 1e100

  // Interpolation leaves out a zero's sign.
  text: Text = if value.bits() == (-0.0).bits() { "-0" } else { "{value}" }
  read = text.trim().to_float() else panic("a compared value is finite")
  if read.bits() != value.bits() or value.abs() > max_magnitude {
    panic("a compared value reads back exactly")
  }

  text
}
