import random
import ./samples { drawn_tree, picked_tree, two_pairs }

test "a striped order is improved" {
  tree = two_pairs()
  ordering = improve(tree, [[1.0], [0.0], [9.0], [8.0]])
  expect ordering.tree.order() == [1, 0, 3, 2]
  expect ordering.old_score == 11.0 and ordering.new_score == 9.0
}

test "equal rows keep the old order" (picks: List<(u8, u8)>) {
  tree = picked_tree(picks)
  values: List<List<F64>> = List.filled(tree.row_count(), [0.1, 7.0])
  expect improve(tree, values) == Ordering { tree, old_score: 0.0, new_score: 0.0 }
}

test "rows that are all equally far apart keep the old order" (picks: List<(u8, u8)>) {
  tree = picked_tree(picks)
  count = tree.row_count()
  values =
    List.filled_by(count, row => List.filled_by(count, at => if at == row { 0.1 } else { 0.0 }))
  expect improve(tree, values).tree == tree
}

test "a gain that's small beside the score is still taken" {
  tree = two_pairs()
  ordering = improve(tree, [[1.0], [0.0], [1e14], [1e14 + 1.0]])
  expect ordering.tree.order() == [1, 0, 2, 3]
  expect ordering.old_score == 1e14 + 2.0 and ordering.new_score == 1e14 + 1.0
}

test "the largest and smallest measurements are ordered like any others" {
  tree = two_pairs()
  unit = each(1e99, 1e-200, 5e-324)
  expect improve(tree, [[unit], [0.0], [9.0 * unit], [8.0 * unit]]).tree.order() == [1, 0, 3, 2]
}

test "a named row comes first, unless that would score higher than the old order" {
  tree = two_pairs()
  values: List<List<F64>> = [[1.0], [0.0], [8.0], [10.0]]
  expect improve_with_top(tree, values, 1).tree.order() == [1, 0, 2, 3]
  expect improve_with_top(tree, values, 0)
    == Ordering { tree, old_score: 11.0, new_score: 11.0, top: 0 }

  last = improve_with_top(tree, values, 3)
  expect last.tree.order() == [3, 2, 0, 1] and last.old_score == 11.0 and last.new_score == 10.0
  expect improve_with_top(tree, values, 2) fails WorseThanOld { .. }
}

test "any of several equal rows can come first" (picks: List<(u8, u8)>, pick: u8) {
  tree = picked_tree(picks)
  top = Int(pick) % tree.row_count()
  values: List<List<F64>> = List.filled(tree.row_count(), [0.1, 7.0])
  expect improve_with_top(tree, values, top).tree.order()[0] == top
}

// Tenths make near ties, and beside 1e16 the search's rounding hides whole units.
test "neither a tie nor rounding moves the usual first row's order, or gets an end row refused" (
  seed: u32,
) {
  var rng = random.new(seed)
  tree = drawn_tree(8, edit rng)
  unit = each(0.1, 1.0)
  var values: List<List<F64>> = List.filled_by(8, _ => [unit * F64(rng.below(4))])
  if each(false, true) { values[rng.below(8)] = [1e16] }

  usual = improve(tree, values)
  top = usual.tree.order()[0]
  expect improve_with_top(tree, values, top) == Ordering { ..usual, top }
  expect improve_with_top(tree, values, usual.tree.order()[7]).new_score <= usual.new_score
  for end in [tree.order()[0], tree.order()[7]] {
    ordering = improve_with_top(tree, values, end)
    expect ordering.tree.order()[0] == end and ordering.new_score <= usual.old_score
  }
}
