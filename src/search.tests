import random
import ./samples { drawn_tree, picked_tree, two_pairs }

// Up to nine rows, which have 256 orders.
type Picks = List<(u8, u8)> where it.size <= 8

// Every order that flips can give. This and `plain_score` share no code with the search.
fn all_orders(joins: [Join], node: Int) -> List<List<Int>> {
  if node <= joins.size { return [[node]] }

  join = joins[node - joins.size - 1]
  var orders = List<List<Int>>()
  for upper in all_orders(joins, join.upper) {
    for lower in all_orders(joins, join.lower) {
      orders.push(upper + lower)
      orders.push(lower + upper)
    }
  }

  orders
}

fn plain_score(values: [List<F64>], order: [Int]) -> F64 {
  var total = 0.0
  for place in 1..order.size {
    var squares = 0.0
    for column, value in values[order[place]] {
      squares += (value - values[order[place - 1]][column]).powi(2)
    }

    total += squares.sqrt()
  }

  total
}

fn random_values(count: Int, has_ties: Bool, edit rng: random.Rng) -> List<List<F64>> {
  List.filled_by(count, _ => List.filled_by(3, _ => if has_ties {
    F64(rng.below(2))
  } else {
    rng.float()
  }))
}

fn best_order(tree: Tree, values: [List<F64>]) -> List<Int> { best_tree(tree, values).order() }

test "similar rows from two clusters are brought together" {
  tree = two_pairs()
  expect best_tree(tree, [[1.0], [0.0], [9.0], [8.0]]) == tree.flipped([true, true, false])
  expect best_tree(tree, [[0.0], [1.0], [8.0], [9.0]]) == tree
}

test "no flips give a lower score" (picks: Picks, has_ties: Bool, seed: u32) {
  tree = picked_tree(picks)
  var rng = random.new(seed)
  values = random_values(tree.row_count(), has_ties, edit rng)

  found = plain_score(values, best_order(tree, values))
  for order in all_orders(tree.joins, tree.root()) {
    expect found <= plain_score(values, order) + 1e-12
  }
}

test "a row in the lower branch is put first by swapping the root's branches" {
  tree = two_pairs()
  expect best_trees(tree, [[0.0], [1.0], [8.0], [9.0]], 2).with_top.order() == [2, 3, 1, 0]
}

test "no flips that put a row first give a lower score" (picks: Picks, has_ties: Bool, seed: u32) {
  tree = picked_tree(picks)
  var rng = random.new(seed)
  values = random_values(tree.row_count(), has_ties, edit rng)

  orders = all_orders(tree.joins, tree.root())
  for top in 0..tree.row_count() {
    BestTrees { overall, with_top } = best_trees(tree, values, top)
    expect overall == best_tree(tree, values)

    rivals = orders.filter(order => order[0] == top)
    expect rivals.has(with_top.order())
    found = plain_score(values, with_top.order())
    expect rivals.all(order => found <= plain_score(values, order) + 1e-12)
  }
}

// Points along a line have one best order, which is known without trying the others.
test "a larger tree that was scrambled is put back in order" (seed: u32) {
  var rng = random.new(seed)
  tree = drawn_tree(100, edit rng)
  hidden = tree.flipped(List.filled_by(99, at => at < 98 and rng.below(2) == 0)).order()
  var values = List.filled(100, List<F64>())
  for place, row in hidden { values[row] = [F64(place * place)] }

  expect best_order(tree, values) == hidden
}

// For each pair of rows that a cluster can begin and end with, the least score. This tries every
// pair of its branches' ends, and shares no code with the search.
fn least_by_ends(joins: [Join], values: [List<F64>], node: Int) -> Map<(Int, Int), F64> {
  if node <= joins.size { return Map.of_pairs([((node, node), 0.0)]) }

  join = joins[node - joins.size - 1]
  uppers = least_by_ends(joins, values, join.upper)
  lowers = least_by_ends(joins, values, join.lower)
  var least = Map<(Int, Int), F64>()
  for (first, above), upper in uppers {
    for (below, last), lower in lowers {
      total = upper + plain_score(values, [above, below]) + lower
      if total < (least.get((first, last)) else F64.infinity()) {
        least[(first, last)] = total
        least[(last, first)] = total
      }
    }
  }

  least
}

// Forty rows are enough for a grid to have several bands.
test "a larger tree gets the score that a plain search finds" (has_ties: Bool, seed: u32) {
  var rng = random.new(seed)
  tree = drawn_tree(40, edit rng)
  values = random_values(40, has_ties, edit rng)
  least = least_by_ends(tree.joins, values, tree.root()).values().min_by(total => total)
    else panic("a tree has an order")
  expect (plain_score(values, best_order(tree, values)) - least).abs() <= 1e-12
}

test "with a row put first, a larger tree gets the plain search's score too" (
  has_ties: Bool,
  seed: u32,
) {
  var rng = random.new(seed)
  tree = drawn_tree(40, edit rng)
  values = random_values(40, has_ties, edit rng)
  top = rng.below(40)
  least = least_by_ends(tree.joins, values, tree.root())
      .filter_map(((first, _), total) => if first == top { total } else { none })
      .min_by(total => total)
    else panic("any row can be first")

  order = best_trees(tree, values, top).with_top.order()
  expect order[0] == top and (plain_score(values, order) - least).abs() <= 1e-12
}
