// Chooses between the old order and the one that the search finds.
import ./difference { score }
import ./search
import ./tree { Tree }

pub data Ordering { tree: Tree, old_score: F64, new_score: F64 }

pub fn improve(old_tree: Tree, values: [List<F64>]) -> Ordering {
  require values.size == old_tree.row_count()
  claim result.tree.has_clusters_of(old_tree) and result.tree.is_flip_of(old_tree)

  // It's the best way of flipping the tree, unless that way scores no lower than the old order.
  spec best = search.best_tree(old_tree, values)
  claim search.is_best(values, old_tree, best)
  claim identical(result.tree, best) or result.old_score <= score(values, best.order())

  // Rows only move if that lowers the score, so it's never greater than in the old order.
  claim identical(result.tree, old_tree) or result.new_score < result.old_score
  claim result.new_score <= result.old_score
  claim identical(result.old_score, score(values, old_tree.order()))
  claim identical(result.new_score, score(values, result.tree.order()))

  old_score = score(values, old_tree.order())
  best_tree = search.best_tree(old_tree, values)
  best_score = score(values, best_tree.order())

  // The search rounds at each addition, so in a near tie its choice may be worse by a hair.
  if best_score < old_score {
    Ordering { tree: best_tree, old_score, new_score: best_score }
  } else {
    Ordering { tree: old_tree, old_score, new_score: old_score }
  }
}
