test "z-scores use the sample standard deviation, and a flat row's are 0" {
  expect z_scores([1000.0, 2000.0, 3000.0]) == [-1.0, 0.0, 1.0]
  expect z_scores([7.0, 7.0, -1.0, 7.0]) == [0.5, 0.5, -1.5, 0.5]
  expect z_scores([1e100, 0.0, -1e100]) == [1.0, 0.0, -1.0]
  expect z_scores([0.0, 5e-324, 1e-323]) == [-1.0, 0.0, 1.0]
  expect z_scores([0.1, 0.1, 0.1]) == [0.0, 0.0, 0.0]
  expect z_scores([0.0, -0.0]) == [0.0, 0.0]
}

test is_standardized {
  [-1.0, 0.0, 1.0]                         => true
  [-1.0, 1.0]                              => false
  [0.0, 0.0, 0.0]                          => false
  [-0.999999998, 0.000000002, 1.000000002] => false
  [-1.000000002, 0.0, 1.000000002]         => false
  [-1.0, F64.nan(), 1.0]                   => false
}

const odd_levels = [0.0, 5e-324, 2e-308, 1e-200, 0.1, 1.0, 9007199254740990.0, 1e100, -1e100]

test "a row isn't flat even if its values are as close as can be" {
  level = odd_levels[each(0..9)]
  row = [level, level, level.nextafter(-1.0), level]
  expect not is_flat(row) and z_scores(row).map(score => score.abs()) == [0.5, 0.5, 1.5, 0.5]
}

test "z-scores agree with exact arithmetic, at any level and size" (steps: List<i16>) {
  (base, unit) = each((0.0, 1.0), (0.0, 5e-324), (0.0, 1.0.ldexp(300)), (-9e15, 1.0))
  scores = z_scores(steps.map(step => base + F64(step) * unit))

  // These are the deviations times the count, so that they're whole numbers.
  total = steps.sum(step => Int(step))
  deviations = steps.map(step => i128(Int(step) * steps.size - total))
  squares = deviations.sum(deviation => deviation * deviation)
  for at, deviation in deviations {
    if squares == 0 {
      expect scores[at] == 0.0
    } else {
      expect scores[at].is_near(F64(deviation) * (F64(steps.size - 1) / F64(squares)).sqrt(), 1e-12)
    }
  }
}

test "any mix of extreme values is standardized, and keeps its order" (picks: List<(u8, Bool)>) {
  row = picks.map(((pick, is_nudged)) => {
    level = odd_levels[pick % 9]
    if is_nudged { level.nextafter(0.5) } else { level }
  })

  scores = z_scores(row)
  expect is_flat(row) != is_standardized(scores)
  for at in 1..row.size {
    if row[at - 1] <= row[at] { expect scores[at - 1] <= scores[at] }
  }
}

test "rows of the same shape get the very same z-scores" (steps: List<i16>) {
  expect z_scores(steps.map(step => F64(step)))
    == z_scores(steps.map(step => 1000.0 + 7.0 * F64(step)))
}
