// How different rows are, and how striped an order of them looks.
import math

// Below this, a sum of squares may have lost terms that were too small for a float.
const tiny_squares = 1e-280
const magnification = 1e200

// The Euclidean distance, which is also what the old module clusters by.
pub fn between(first: [F64], second: [F64]) -> F64 {
  squares = math.sum_of_pairs(first, second, (a, b) => (a - b).powi(2))
  if squares >= tiny_squares { return squares.sqrt() }

  magnified = math.sum_of_pairs(first, second, (a, b) => ((a - b) * magnification).powi(2))
  magnified.sqrt() / magnification
}

// The sum of the differences between neighboring rows. It's rounded only once, so that two orders
// with the same neighbors, such as one and its mirror image, tie exactly.
pub fn score(values: [List<F64>], order: [Int]) -> F64 {
  var differences = List<F64>()
  for place in 1..order.size {
    differences.push(between(values[order[place - 1]], values[order[place]]))
  }

  math.exact_sum(differences)
}
