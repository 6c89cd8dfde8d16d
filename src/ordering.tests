import ./samples { picked_tree, tree_with }

test "a striped order is improved" {
  tree = tree_with([(0, 1), (2, 3), (4, 5)]) else panic("that's a tree")
  ordering = improve(tree, [[1.0], [0.0], [9.0], [8.0]])
  expect ordering.tree.order() == [1, 0, 3, 2]
  expect ordering.old_score == 11.0 and ordering.new_score == 9.0
}

test "equal rows keep the old order" (picks: List<(u8, u8)>) {
  tree = picked_tree(picks)
  values: List<List<F64>> = List.filled(tree.row_count(), [0.1, 7.0])
  expect improve(tree, values) == Ordering { tree, old_score: 0.0, new_score: 0.0 }
}

test "rows that are all equally far apart keep the old order" (picks: List<(u8, u8)>) {
  tree = picked_tree(picks)
  count = tree.row_count()
  values =
    List.filled_by(count, row => List.filled_by(count, at => if at == row { 0.1 } else { 0.0 }))
  expect improve(tree, values).tree == tree
}

test "a gain that's small beside the score is still taken" {
  tree = tree_with([(0, 1), (2, 3), (4, 5)]) else panic("that's a tree")
  ordering = improve(tree, [[1.0], [0.0], [1e14], [1e14 + 1.0]])
  expect ordering.tree.order() == [1, 0, 2, 3]
  expect ordering.old_score == 1e14 + 2.0 and ordering.new_score == 1e14 + 1.0
}

test "the largest and smallest measurements are ordered like any others" {
  tree = tree_with([(0, 1), (2, 3), (4, 5)]) else panic("that's a tree")
  unit = each(1e99, 1e-200, 5e-324)
  expect improve(tree, [[unit], [0.0], [9.0 * unit], [8.0 * unit]]).tree.order() == [1, 0, 3, 2]
}
