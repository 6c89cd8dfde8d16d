// How a row's measurements become the numbers that are compared.

pub data Method {
  log2: Bool = false,   // Each value x is compared as log2(x + 1).
  scale: Bool = false,  // Each row is compared by its z-scores, after any logarithm.
}

// Whether the values are compared just as they were given.
pub fn Method.changes_nothing(self) -> Bool { not @log2 and not @scale }

// Whether these numbers are the row's values after any logarithm, but before any scaling.
pub spec fn Method.is_unscaled_form(self, numbers: [F64], row: [F64]) -> Bool {
  numbers.size == row.size and every at, value in row {
    identical(numbers[at], if @log2 { log2_of_one_plus(value) } else { value })
  }
}

pub fn Method.unscaled(self, row: [F64]) -> List<F64> {
  claim @is_unscaled_form(result, row)

  if @log2 { row.map(value => log2_of_one_plus(value)) } else { copy row }
}

const ln_2 = 0.6931471805599453

// Adding 1 would round away a small value's digits, so those go through log1p. The others don't,
// so that a count such as 7 gives exactly 3.
fn log2_of_one_plus(value: F64) -> F64 {
  if value == 0.0 { return 0.0 }  // This includes -0, whose sign log1p would keep.
  if value < 1.0 { value.log1p() / ln_2 } else { (value + 1.0).log2() }
}
