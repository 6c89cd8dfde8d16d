// The biologist's table, and beside it the numbers that its rows are compared by.
import ./method { Method }
import ./sheet { Sheet }

pub type Comparison {
  pub readonly input: Sheet,
  pub readonly method: Method,
  pub readonly changed: Sheet?,  // The table with the compared numbers, if there's an option.
}
  claim (@changed is none) == @method.changes_nothing()

  // Each of its rows has the label of the same row of the input, and is worked out from that row.
  claim if @changed is some(table) {
    table.has_form_of(@input)
      and every at, row in @input.values { @method.has_levels(row, table.values[at]) }
  }

pub fn Comparison.of(take input: Sheet, method: Method) -> Comparison {
  proved require input.suits(method)
  claim identical(result.input, old input) and result.method == method

  if method.changes_nothing() { return Comparison { input, method, changed: none } }
  changed = input.with_values(input.values.map(row => method.levels(row)))
  Comparison { input, method, changed }
}

// What's clustered and scored.
pub fn Comparison.values(self) -> [List<F64>] {
  if @changed is some(table) { table.values } else { @input.values }
}
