// A row's z-scores, which keep its shape and leave out its level.
import math

pub fn is_flat(row: [F64]) -> Bool {
  claim result == every first in row {
    every second in row { first == second }
  }

  row.all(value => value == row[0])
}

// Whether the mean is 0 and the sample standard deviation is 1, to within 1e-9.
pub fn is_standardized(scores: [F64]) -> Bool {
  count = F64(scores.size)
  mean = math.exact_sum(scores) / count
  variance = (math.exact_dot(scores, scores) - count * mean * mean) / (count - 1.0)
  mean.abs() <= 1e-9 and (variance.sqrt() - 1.0).abs() <= 1e-9
}

pub fn z_scores(row: [F64]) -> List<F64> {
  claim result.size == row.size
  claim if is_flat(row) {
    every score in result { score == 0.0 }
  } else {
    is_standardized(result)
  }

  if is_flat(row) { return List.filled(row.size, 0.0) }

  // Stretching the row to run from 0 to 1 leaves its z-scores as they are. But then no square
  // underflows, and the mean isn't rounded by as much as close values differ.
  (some(low), some(high)) = (row.min(), row.max()) else panic("an empty row is flat")
  stretched = row.map(value => (value - low) / (high - low))

  mean = math.exact_sum(stretched) / F64(row.size)
  deviations = stretched.map(value => value - mean)
  spread = (math.exact_dot(deviations, deviations) / F64(row.size - 1)).sqrt()
  scores = deviations.map(deviation => deviation / spread)
  if not is_standardized(scores) { panic("z-scores have mean 0 and standard deviation 1") }
  scores
}
