// Trees for the tests of several modules.
import random
import ./tree { Join, Tree }

// Builds a tree from the branches of its joins, whose heights are 1, 2, 3 and so on.
pub fn tree_with(pairs: [(Int, Int)]) -> Tree? {
  var joins = List<Join>()
  for at, (upper, lower) in pairs { joins.push(Join { upper, lower, height: F64(at + 1) }) }
  Tree.of(joins)
}

// Rows 0 and 1 make one cluster, and rows 2 and 3 the other.
pub fn two_pairs() -> Tree {
  tree_with([(0, 1), (2, 3), (4, 5)]) else panic("that's a tree")
}

// Builds a tree of any shape. Each pick chooses two of the clusters that are left, and joins them.
pub fn picked_tree(picks: [(u8, u8)]) -> Tree {
  var left = List.filled_by(picks.size + 1, row => row), pairs = List<(Int, Int)>()
  for at, (first, second) in picks {
    upper = left.remove(Int(first) % left.size)
    lower = left.remove(Int(second) % left.size)
    pairs.push((upper, lower))
    left.push(picks.size + 1 + at)
  }

  tree_with(pairs) else panic("the picks always make a tree")
}

// Builds a tree of this many rows, whose shape is drawn at random.
pub fn drawn_tree(row_count: Int, edit rng: random.Rng) -> Tree {
  picked_tree(List.filled_by(row_count - 1, _ => (u8(rng.below(256)), u8(rng.below(256)))))
}
