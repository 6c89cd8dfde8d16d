const rows: List<List<F64>> = [[7.0], [1.0], [0.0], [10.0]]

// This calls the real Python, in its sandbox.
test "the old module puts the lower average on top" {
  expect tree_of(rows).order() == [2, 1, 0, 3]
  expect tree_of(rows).joins.map(join => join.height) == [1.0, 3.0, 8.0]
  expect tree_of(rows[..1]).order() == [0]
}

test "unscaled rows decide which branch is on top, and nothing else" {
  unscaled: List<List<F64>> = [[2.0], [30.0], [40.0], [1.0]]
  expect tree_of(rows, unscaled).order() == [3, 0, 1, 2]
  expect tree_of(rows, unscaled).joins.map(join => join.height) == [1.0, 3.0, 8.0]
}

const odd_values = [0.0, 5e-324, 1e-300, 0.1, 0.2, 0.30000000000000004, 1e100, -1e100]

test "the old module's tree is accepted despite ties and extreme values" (picks: List<(u8, u8)>) {
  var pairs: List<List<F64>> = [[0.0, 0.0]]
  for (a, b) in picks { pairs.push([odd_values[a % 8], odd_values[b % 8]]) }
  expect tree_of(pairs) succeeds
}

test "an answer that loses or repeats a row is refused" {
  OldModule.cluster_and_order.answer_next(:ok([Join { upper: 0, lower: 1, height: 6.0 }]))
  expect tree_of(rows) fails :not_a_tree

  OldModule.cluster_and_order.answer_next(:ok([Join { upper: 0, lower: 0, height: 6.0 }]))
  expect tree_of(rows[..2]) fails :not_a_tree
}

test "an exception in Python is a failure" { expect tree_of([[1.0], [1.0, 2.0]]) fails :failed(_) }
