// How different rows are, and how striped an order of them looks.
import math

// Below this, a sum of squares may have lost terms that were too small for a float.
const tiny_squares = 1e-280
const magnification = 1e200

// It's never NaN, which would compare as neither better nor worse than anything.
pub type Distance = F64 where it >= 0.0

// The Euclidean distance, which is also what the old module clusters by.
pub fn between(first: [F64], second: [F64]) -> Distance {
  squares = math.sum_of_pairs(first, second, (a, b) => (a - b).powi(2))
  if squares >= tiny_squares { return squares.sqrt() }

  magnified = math.sum_of_pairs(first, second, (a, b) => ((a - b) * magnification).powi(2))
  magnified.sqrt() / magnification
}

// What `between` returns for two of the rows, for claims.
pub spec fn between_rows(values: [List<F64>], first: Int, second: Int) -> F64 {
  opaque

  claim result >= 0.0

  if not (0 <= first < values.size and 0 <= second < values.size) { return 0.0 }
  if between(values[first], values[second]) returns distance { return distance }
  0.0
}

// One difference for each row but the last: that from the row below it.
spec fn neighbor_differences(values: [List<F64>], order: [Int]) -> [F64] {
  range_list(0, order.size - 1).map(place => between_rows(values, order[place], order[place + 1]))
}

// The sum of the differences between neighboring rows. It's rounded only once, so that two orders
// with the same neighbors, such as one and its mirror image, tie exactly.
pub fn score(values: [List<F64>], order: [Int]) -> Distance {
  claim identical(result, math.exact_sum(neighbor_differences(values, order)))

  var differences = List<F64>()
  for place in 1..order.size {
    invariant identical(differences, neighbor_differences(values, order[..min(place, order.size)]))

    differences.push(between(values[order[place - 1]], values[order[place]]))
  }

  math.exact_sum(differences)
}
