// Finds the row that --top names, and words each of that option's refusals.
import shlex
import ./ordering { WorseThanOld }
import ./results { rounded }
import ./sheet { Sheet }

pub type LabelProblem =
  | missing
  | only_in_quotes  // The table is plain, and a row's whole label is this one between two quotes.
  | repeated

// Whether this row has the label, and no other does.
pub spec fn is_only_row_labeled(sheet: Sheet, row: Int, label: [u8]) -> Bool {
  0 <= row < sheet.rows.size
    and every at, each in sheet.rows { (each.cells[0] == label) == (at == row) }
}

// The one row whose whole label is this.
pub fn find(sheet: Sheet, label: [u8]) -> Int {
  claim if succeeds { is_only_row_labeled(sheet, result, label) }
  claim every row in 0..sheet.rows.size {
    if is_only_row_labeled(sheet, row, label) { succeeds }
  }

  row = sheet.rows.find_where(each => each.cells[0] == label) else fail why_missing(sheet, label)
  if sheet.rows[row + 1..].any(each => each.cells[0] == label) { fail LabelProblem.repeated }
  row
}

fn why_missing(sheet: Sheet, label: [u8]) -> LabelProblem {
  in_quotes = concat(["\"", label, "\""])
  if sheet.is_plain and sheet.rows.any(each => each.cells[0] == in_quotes) {
    return :only_in_quotes
  }

  :missing
}

// Why this label doesn't name a row.
pub fn label_refusal(label: Str, problem: LabelProblem) -> Text {
  in_quotes = "\"{label}\""
  match problem {
    :missing => "no row has the label {in_quotes}"
    :only_in_quotes =>
      "no row has the label {in_quotes}. This table's quotes are part of its labels, "
        + "so give {in_quotes} with its quotes, as in --top {shlex.quote(in_quotes)}"
    :repeated => "more than one row has the label {in_quotes}"
  }
}

// Why the row with this label can't come first.
pub fn score_refusal(label: Str, worse: WorseThanOld) -> Text {
  var best = rounded(worse.best_score), limit = rounded(worse.old_score)
  if best == limit {
    best = "{worse.best_score}"
    limit = "{worse.old_score}"
  }

  "can't put \"{label}\" first: the best order that begins with it scores {best}, "
    + "which is worse than the old order's {limit}"
}
