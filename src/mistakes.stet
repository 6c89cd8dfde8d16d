// The mistakes that a table is refused for, and how each is worded.
import csv

pub type Mistake =
  | malformed(csv.ParseError)
  | no_rows
  | no_measurements
  | too_narrow_to_scale
  | wrong_width(line: Size, found: Size, expected: Size)
  | unlike_most_rows(line: Size, found: Size, expected: Size)
  | not_a_number(BadCell)
  | too_large(BadCell)
  | negative(BadCell)
  | ambiguous(chosen: csv.Separator, other: csv.Separator, mistake_with_other: Mistake)

pub data BadCell { line: Size, column: Size, text: Text }

Mistake is Shown {
  fn text(self) -> Text {
    match self {
      :malformed(error) => "line {error.line}: {error.kind.message()}"
      :no_rows => "expected a header and at least one row"
      :no_measurements => "expected a column of labels and at least one of measurements"
      :too_narrow_to_scale =>
        "--scale needs at least two columns of measurements, but there's only one"
      :wrong_width(line, found, expected) =>
        "line {line}: the row has {found.with_noun("cell", "cells")}, but the header has {expected}"
      :unlike_most_rows(line, found, expected) =>
        "line {line}: the row has {found.with_noun("cell", "cells")}, but most rows have {expected}"
      :not_a_number(cell) => "{cell.place()}: expected a number, but found \"{cell.text}\""
      :too_large(cell) => "{cell.place()}: {cell.text} isn't between -1e100 and 1e100"
      :negative(cell) => "{cell.place()}: {cell.text} is negative, which --log2 doesn't allow"
      :ambiguous(chosen, other, mistake) =>
        "the cells could be separated by {plural(chosen)} or by {plural(other)}, "
          + "and tabs or quoted labels settle it. With {plural(other)}, {mistake.text()}"
    }
  }
}

fn BadCell.place(self) -> Text { "line {@line}, column {@column}" }

table plural(separator: csv.Separator) -> Str {
  '\t' => "tabs"
  ';'  => "semicolons"
  '|'  => "bars"
  else => "commas"
}
