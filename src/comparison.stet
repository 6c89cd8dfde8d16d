// The biologist's table, and beside it the numbers that its rows are compared by.
import ./method { Method }
import ./scaling { is_flat, z_scores }
import ./sheet { Sheet }

pub type Comparison {
  pub readonly input: Sheet,
  pub readonly method: Method,
  pub readonly compared: Sheet?,  // The table of the compared numbers, if there's an option.
  pub readonly unscaled: List<List<F64>>?,  // If they're z-scores, the values that they came from.
}
  claim (@compared is not none) == (@method.log2 or @method.scale)
  claim (@unscaled is not none) == @method.scale

  // Each of its rows has the label of the same row of the input, and is worked out from that row.
  claim if @compared is some(table) {
    table.has_form_of(@input)
      and if @unscaled is some(unscaled) {
        are_unscaled_values_of(unscaled, @input, @method)
          and are_z_scores_of(table.values, unscaled)
      } else {
        are_unscaled_values_of(table.values, @input, @method)
      }
  }

spec fn are_unscaled_values_of(unscaled: [List<F64>], input: Sheet, method: Method) -> Bool {
  unscaled.size == input.values.size
    and every at, row in input.values { method.is_unscaled_form(unscaled[at], row) }
}

spec fn are_z_scores_of(scores: [List<F64>], unscaled: [List<F64>]) -> Bool {
  scores.size == unscaled.size and every at, row in unscaled {
    (z_scores(row) returns _) and identical(scores[at], z_scores(row))
  }
}

pub fn Comparison.of(take input: Sheet, method: Method) -> Comparison {
  proved require input.suits(method)
  claim identical(result.input, old input) and result.method == method

  if method.changes_nothing() {
    return Comparison { input, method, compared: none, unscaled: none }
  }

  unscaled = input.values.map(row => method.unscaled(row))
  if method.scale {
    compared = input.with_values(unscaled.map(row => z_scores(row)))
    Comparison { input, method, compared, unscaled }
  } else {
    compared = input.with_values(unscaled)
    Comparison { input, method, compared, unscaled: none }
  }
}

// What's clustered and scored.
pub fn Comparison.values(self) -> [List<F64>] {
  // With either option, they're the numbers that the compared file is written from.
  claim if @compared is some(table) { identical(result, table.values) }
  claim if not @method.log2 and not @method.scale { identical(result, @input.values) }

  if @compared is some(table) { table.values } else { @input.values }
}

// Returns none unless the rows are scaled.
pub fn Comparison.flat_row_count(self) -> Int? {
  @unscaled.map(unscaled => unscaled.count(row => is_flat(row)))
}
