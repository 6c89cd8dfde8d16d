// Chooses between the old order and the one that the search finds.
import ./difference { score }
import ./search
import ./tree { Tree }

pub data Ordering {
  tree: Tree,
  old_score: F64,
  new_score: F64,
  top: Int? = none,  // The row that had to come first, if one was named.
}

pub fn improve(old_tree: Tree, values: [List<F64>]) -> Ordering {
  require values.size == old_tree.row_count()
  claim result.tree.has_clusters_of(old_tree) and result.tree.is_flip_of(old_tree)

  // It's the best way of flipping the tree, unless that way scores no lower than the old order.
  spec best = search.best_tree(old_tree, values)
  claim search.is_best(values, old_tree, best)
  claim identical(result.tree, best) or result.old_score <= score(values, best.order())

  // Rows only move if that lowers the score, so it's never greater than in the old order.
  claim identical(result.tree, old_tree) or result.new_score < result.old_score
  claim result.new_score <= result.old_score
  claim identical(result.old_score, score(values, old_tree.order()))
  claim identical(result.new_score, score(values, result.tree.order()))

  better_of(old_tree, search.best_tree(old_tree, values), values)
}

fn better_of(old_tree: Tree, best_tree: Tree, values: [List<F64>]) -> Ordering {
  old_score = score(values, old_tree.order())
  best_score = score(values, best_tree.order())

  // The search rounds at each addition, so in a near tie its choice may be worse by a hair.
  if best_score < old_score {
    Ordering { tree: best_tree, old_score, new_score: best_score }
  } else {
    Ordering { tree: old_tree, old_score, new_score: old_score }
  }
}

// Even the best order that begins with the named row scores higher than the old order.
pub data WorseThanOld { old_score: F64, best_score: F64 }

pub fn improve_with_top(old_tree: Tree, values: [List<F64>], top: Int) -> Ordering {
  require values.size == old_tree.row_count(), 0 <= top < old_tree.row_count()
  claim if succeeds {
    result.tree.has_clusters_of(old_tree)
      and result.tree.is_flip_of(old_tree)
      and result.tree.order()[0] == top
      and result.top == top
  }

  // The usual order is kept if it begins with the row. Otherwise the order scores no higher than
  // the best way of flipping the tree that does.
  spec usual = improve(old_tree, values)
  spec best = search.best_trees(old_tree, values, top).with_top
  claim search.is_best_with_top(values, old_tree, top, best)
  claim if usual.tree.begins_with(top) {
    succeeds and identical(result.tree, usual.tree)
  } else if succeeds {
    result.new_score <= score(values, best.order())
  }

  // The score is never greater than in the old order, and nothing else is refused.
  claim if succeeds {
    result.new_score <= result.old_score
      and identical(result.old_score, score(values, old_tree.order()))
      and identical(result.new_score, score(values, result.tree.order()))
  }

  claim if score(values, best.order()) <= usual.old_score or old_tree.begins_with(top) { succeeds }

  found = search.best_trees(old_tree, values, top)
  without_top = better_of(old_tree, found.overall, values)
  if without_top.tree.begins_with(top) { return Ordering { ..without_top, top } }

  // In a near tie the search's choice may be worse by a hair, which mustn't get a row refused that
  // is at either end of an order that's known to be good enough. The first of equals is taken.
  candidates = [old_tree, old_tree.mirrored(), without_top.tree.mirrored(), found.with_top].filter(
    tree => tree.begins_with(top)
  )
  tree = candidates.min_by(each => score(values, each.order()))
    else panic("the search put the row first")

  (old_score, new_score) = (without_top.old_score, score(values, tree.order()))

  // It scores no higher than the search's choice, or than the old order if that would do.
  prove new_score <= score(values, best.order())
  prove if old_tree.begins_with(top) { new_score <= old_score }
  if new_score > old_score { fail WorseThanOld { old_score, best_score: new_score } }
  Ordering { tree, old_score, new_score, top }
}
