test "the difference is the Euclidean distance" {
  expect between([1.0, -1.0], [4.0, 3.0]) == 5.0
  expect between([2.5], [2.5]) == 0.0
  expect between([-1e100], [1e100]) == 2e100
}

test "tiny measurements, such as p-values, still differ" {
  for unit in [1e-139, 1e-141, 1e-160, 1e-300] {
    expect (between([3.0 * unit, 1.0, 0.0], [0.0, 1.0, 4.0 * unit]) / unit - 5.0).abs() < 1e-14
  }
}

test "the difference covers every column, and is the same both ways" (
  pairs: List<(i16, i16)>,
  repeats: u8,
) {
  // The repeats take a row past the width of the sum's vectors.
  columns = List.filled(1 + repeats % 8, pairs).flat_map(some_pairs => some_pairs)
  first = columns.map(((a, _)) => F64(a))
  second = columns.map(((_, b)) => F64(b))
  expect between(first, second) == F64(columns.sum(((a, b)) => (Int(a) - b).pow(2))).sqrt()
  expect between(first.map(a => a / 7.0), second) == between(second, first.map(a => a / 7.0))
}

test "a small difference isn't lost beside a large one" {
  values: List<List<F64>> = [[-1e16], [0.0], [1.0]]
  expect score(values, [0, 1, 2, 1]) == 1e16 + 2.0
}

test "a score adds up the differences between neighbors" {
  values: List<List<F64>> = [[0.0], [10.0], [1.0]]
  expect score(values, [0, 1, 2]) == 19.0
  expect score(values, [0, 2, 1]) == 10.0
  expect score(values[..1], [0]) == 0.0
}

test "an order ties with its mirror image" (levels: List<(i16, i16)>) {
  values: List<List<F64>> = levels.map(((a, b)) => [F64(a) / 7.0, F64(b) / 3.0])
  order = List.filled_by(values.size, row => row)
  expect score(values, order) == score(values, order.reversed())
}
