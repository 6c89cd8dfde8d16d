import ./samples { picked_tree, tree_with, two_pairs }

test "the order runs through each upper branch, and then the lower one" {
  expect tree_with([])?.order() == [0]
  expect tree_with([(2, 0), (1, 3), (5, 4)])?.order() == [1, 3, 2, 0]
}

test "joins that aren't one tree over all the rows are refused" {
  expect tree_with([(0, 0)]) is none          // A row is used twice.
  expect tree_with([(0, 1), (1, 2)]) is none  // A cluster is left out.
  expect tree_with([(0, 3), (1, 2)]) is none  // A cluster contains itself.
  expect tree_with([(0, -1)]) is none
  expect tree_with([(0, 7)]) is none
}

fn accepts_heights(first: F64, second: F64, root: F64) -> Bool {
  Tree.of([
    Join { upper: 0, lower: 1, height: first },
    Join { upper: 2, lower: 3, height: second },
    Join { upper: 4, lower: 5, height: root },
  ]) is not none
}

test accepts_heights {
  1.0, 2.0, 3.0            => true
  0.0, 0.0, 0.0            => true
  1.0, 3.0, 2.0            => false  // The root is lower than a branch.
  2.0, 1.0, 3.0            => false  // The lowest join isn't first.
  -1.0, 2.0, 3.0           => false
  1.0, 2.0, F64.infinity() => false
  F64.nan(), 2.0, 3.0      => false
  1.0, 2.0, F64.nan()      => false
}

test "a tree of any shape is accepted" (picks: List<(u8, u8)>) {
  expect picked_tree(picks).order().sorted() == List.filled_by(picks.size + 1, row => row)
}

test "a very deep tree doesn't overflow the stack" {
  count = 100_000
  chain = List.filled_by(count - 1, at => (if at == 0 { 0 } else { count + at - 1 }, at + 1))
  expect tree_with(chain)?.order() == List.filled_by(count, row => row)
}

test "each node spans its own rows" {
  spans = tree_with([(2, 0), (1, 3), (5, 4)])?.spans() else panic("that's a tree")
  expect spans.map(span => (span.start, span.end))
    == [(3, 4), (0, 1), (2, 3), (1, 2), (2, 4), (0, 2), (0, 4)]
}

test "a flip swaps two branches, and leaves the order inside each" {
  tree = two_pairs()
  expect tree.flipped([false, false, false]) == tree
  expect tree.flipped([true, false, false]).order() == [1, 0, 2, 3]
  expect tree.flipped([false, false, true]).order() == [2, 3, 0, 1]
  expect tree.flipped([true, true, true]).order() == [3, 2, 1, 0]
}

test "a mirror image has the opposite order" (picks: List<(u8, u8)>) {
  tree = picked_tree(picks)
  expect tree.mirrored().order() == tree.order().reversed()
}
