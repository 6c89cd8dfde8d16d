// Finds the flips that minimize the differences between neighboring rows, by the dynamic program of
// Bar-Joseph, Gifford and Jaakkola (2001). It takes up to cubic time, and quadratic memory.
//
// However a cluster is flipped, one of its two end rows comes from each branch. Going up the tree,
// the search finds each cluster's least score for each such pair of ends. Coming down, it picks the
// pairs. Rows are named by their *places* in the unflipped order, so that a cluster is a range.
part proofs/search_tables, proofs/search_flips

import ./difference { Distance }
import ./grid { Grid }
import ./tree { Join, Span, Tree, branches_differ }

type Search {
  tree: Tree,
  spans: List<Span>,
  rows: List<List<F64>>,  // by place

  // For each join, the least scores. The grid has a row for each end in the upper branch, and a
  // column for each end in the lower one.
  scores: List<Grid>,
}

// The places of the rows that a cluster will begin and end with.
data Ends { first: Int, last: Int }

fn Ends.is_flipped(self) -> Bool { @first > @last }

// The sum of the differences between a cluster's neighboring rows, in a flipped copy of the tree.
// It has the terms of `difference.score`, but adds them up branch by branch, rounding each time.
pub spec fn cost(values: [List<F64>], tree: Tree, flipped: Tree, node: Int) -> F64 {
  require flipped.is_flip_of(tree)
  decreases node
  claim result >= 0.0

  at = node - tree.row_count()
  Join { upper, lower, .. } = tree.joins.get(at) else return 0.0
  where_they_meet = if flipped.joins[at].upper == upper {
    difference.between_rows(values, flipped.last_row_of(upper), flipped.first_row_of(lower))
  } else {
    difference.between_rows(values, flipped.first_row_of(upper), flipped.last_row_of(lower))
  }

  cost(values, tree, flipped, upper) + where_they_meet + cost(values, tree, flipped, lower)
}

// Whether `best` is a way of flipping the tree, and no other way costs less.
pub spec fn is_best(values: [List<F64>], tree: Tree, best: Tree) -> Bool {
  best.is_flip_of(tree) and every other: Tree {
    if other.is_flip_of(tree) {
      cost(values, tree, best, tree.root()) <= cost(values, tree, other, tree.root())
    }
  }
}

pub fn best_tree(tree: Tree, values: [List<F64>]) -> Tree {
  require values.size == tree.row_count()
  claim is_best(values, tree, result) and result.has_clusters_of(tree)

  // An order ties with its mirror image, so the root is never flipped.
  claim result.joins.last()?.upper == tree.joins.last()?.upper

  if tree.joins.is_empty() { return tree }
  search = Search.solved(tree, values)
  best = search.cheapest_with(search.best_ends())
  proof traced_is_best(search, values, search.trace_back(search.best_ends()), best)
  best
}

// Whether `best` is a way of flipping the tree that puts this row first, and no other such way
// costs less.
pub spec fn is_best_with_top(values: [List<F64>], tree: Tree, top: Int, best: Tree) -> Bool {
  best.is_flip_of(tree) and best.first_row_of(tree.root()) == top and every other: Tree {
    if other.is_flip_of(tree) and other.first_row_of(tree.root()) == top {
      cost(values, tree, best, tree.root()) <= cost(values, tree, other, tree.root())
    }
  }
}

pub data BestTrees { overall: Tree, with_top: Tree }

// The best tree of all, and the best that begins with this row. One search serves for both.
pub fn best_trees(tree: Tree, values: [List<F64>], top: Int) -> BestTrees {
  require values.size == tree.row_count(), 0 <= top < tree.row_count()
  claim identical(result.overall, best_tree(tree, values))
  claim is_best_with_top(values, tree, top, result.with_top)
    and result.with_top.has_clusters_of(tree)

  if tree.joins.is_empty() { return BestTrees { overall: tree, with_top: tree } }
  search = Search.solved(tree, values)
  ends = search.best_ends_from(search.spans[top].start)
  with_top = search.cheapest_with(ends)
  proof traced_is_best_with_top(search, values, search.trace_back(ends), top, with_top)
  BestTrees { overall: search.cheapest_with(search.best_ends()), with_top }
}

fn Search.solved(tree: Tree, values: [List<F64>]) -> Search {
  proved require values.size == tree.row_count()
  claim identical(result.tree, tree) and result.is_solved_up_to(tree.joins.size)
  claim result.has_rows_of(values) and result.has_places_of_rows()

  rows = tree.order().map(row => values[row])
  var search = Search { tree, spans: tree.spans(), rows, scores: [] }
  for at, join in tree.joins {
    invariant search.is_solved_up_to(at)

    spec earlier = search
    search.scores.push(search.scores_of(join))
    proof one_more_solved(earlier, search, at)
  }

  search
}

// Starts with the steps from each upper row to each lower row, and extends them back through the
// upper branch and on through the lower one.
fn Search.scores_of(self, join: Join) -> Grid {
  proved require @is_ready_for(join.upper) and @is_ready_for(join.lower)
  claim @is_table_for(join, result)

  upper = @spans[join.upper]
  lower = @spans[join.lower]
  steps = Grid.filled_by(
    upper.size(),
    lower.size(),
    (row, column) => @step(upper.start + row, lower.start + column),
  )

  spec direct = steps
  through_upper = @extend_through(join.upper, steps).transposed()
  spec halfway = through_upper
  table = @extend_through(join.lower, through_upper).transposed()
  proof extensions_make_table(self, join, direct, halfway, table)
  table
}

// `leaving` has a row of costs for leaving the cluster at each of its places. The result has a row
// for entering at each place, crossing the whole cluster and then leaving, in the cheapest way.
fn Search.extend_through(self, node: Int, take leaving: Grid) -> Grid {
  proved require @is_ready_for(node) and leaving.height == @spans[node].size()
  claim @is_extension(node, old leaving, result)

  if node < @tree.row_count() { return leaving }

  crossing = @scores[node - @tree.row_count()]
  middle = crossing.height
  from_upper = crossing.min_plus(leaving.rows(middle, leaving.height))
  from_lower = crossing.transposed().min_plus(leaving.rows(0, middle))
  proof {
    join = @tree.joins[node - @tree.row_count()]
    (upper, lower) = (@spans[join.upper], @spans[join.lower])
    product_is_least(
      self,
      node,
      upper,
      lower,
      leaving,
      crossing,
      leaving.rows(middle, leaving.height),
      from_upper,
    )
    product_is_least(
      self,
      node,
      lower,
      upper,
      leaving,
      crossing.transposed(),
      leaving.rows(0, middle),
      from_lower,
    )
  }

  from_upper.above(from_lower)
}

// The cheapest way of flipping the tree that gives the whole order these ends.
fn Search.cheapest_with(self, root_ends: Ends) -> Tree {
  proved require @is_solved() and @are_ends(@tree.root(), root_ends.first, root_ends.last)
  claim result.has_clusters_of(@tree) and @leads_to(@trace_back(root_ends), result)

  ends = @trace_back(root_ends)
  @tree.flipped(ends[@tree.row_count()..].map(each => each.is_flipped()))
}

// Chooses each node's ends, from the root down.
fn Search.trace_back(self, root_ends: Ends) -> List<Ends> {
  proved require @is_solved() and @are_ends(@tree.root(), root_ends.first, root_ends.last)
  claim result.size == @spans.size and result[@tree.root()] == root_ends
  claim every at in 0..@tree.joins.size { @is_traced(result, at) }

  var ends = List.filled(@spans.size, root_ends)
  for at, join in reverse @tree.joins {
    invariant ends.size == @spans.size and ends[@tree.root()] == root_ends
    invariant every done in at..@tree.joins.size { @is_traced(ends, done) }

    proof parent_is_traced(self, ends, at)
    (upper, lower) = @branch_ends(at, ends[@tree.row_count() + at])
    spec before = ends
    ends[join.upper] = upper
    ends[join.lower] = lower
    proof later_joins_stay_traced(self, before, ends, at)
  }

  ends
}

// The ends for the upper and the lower branch that give a cluster with these ends its least score.
fn Search.branch_ends(self, at: Int, ends: Ends) -> (Ends, Ends) {
  proved require @is_solved() and 0 <= at < @tree.joins.size
  proved require @are_ends(@tree.row_count() + at, ends.first, ends.last)
  claim @are_branch_ends(at, ends, result.0, result.1)

  join = @tree.joins[at]
  proof table_has_least_route(self, at, ends.first, ends.last)
  upper_end = min(ends.first, ends.last)
  lower_end = max(ends.first, ends.last)

  upper_exits = @exits(join.upper, upper_end)
  lower_exits = @exits(join.lower, lower_end)

  // This adds in the same order as `scores_of`, even if the cluster is flipped, so it rounds alike.
  routes = Grid.filled_by(upper_exits.size(), lower_exits.size(), (row, column) => {
    (above, below) = (upper_exits.start + row, lower_exits.start + column)
    @score(join.upper, upper_end, above)
      + @step(above, below)
      + @score(join.lower, below, lower_end)
  })

  (best_row, best_column) = routes.cheapest_cell()
  (upper_exit, lower_exit) = (upper_exits.start + best_row, lower_exits.start + best_column)
  prove every above in upper_exits.start..upper_exits.end {
    every below in lower_exits.start..lower_exits.end {
      @route(join, upper_end, upper_exit, lower_exit, lower_end)
        <= @route(join, upper_end, above, below, lower_end)
    }
  } by {
    prove identical(
      routes.cell(above - upper_exits.start, below - lower_exits.start),
      @route(join, upper_end, above, below, lower_end),
    )
  }

  prove @route(join, upper_end, upper_exit, lower_exit, lower_end)
    <= @least(@tree.row_count() + at, ends.first, ends.last)

  if ends.is_flipped() {
    (Ends { first: upper_exit, last: upper_end }, Ends { first: lower_end, last: lower_exit })
  } else {
    (Ends { first: upper_end, last: upper_exit }, Ends { first: lower_exit, last: lower_end })
  }
}

fn Search.best_ends(self) -> Ends {
  proved require @is_solved()
  claim @are_best_ends(result)

  root = @tree.join_at(@tree.root()) else panic("a tree of one row isn't searched")
  (row, column) = @scores[@tree.joins.size - 1].cheapest_cell()
  Ends { first: @spans[root.upper].start + row, last: @spans[root.lower].start + column }
}

fn Search.best_ends_from(self, first: Int) -> Ends {
  proved require @is_solved() and @span(@tree.root()).has(first)
  claim result.first == first and @has_best_last(result)

  root = @tree.root()
  exits = @exits(root, first)
  totals = Grid.filled_by(1, exits.size(), (_, column) => @score(root, first, exits.start + column))
  Ends { first, last: exits.start + totals.cheapest_cell().1 }
}

// The places where a cluster can end if its other end is at `entry`.
fn Search.exits(self, node: Int, entry: Int) -> Span {
  proved require @tree.is_split_by(@spans) and 0 <= node <= @tree.root() and @span(node).has(entry)
  claim result.start < result.end
    and @span(node).start <= result.start
    and result.end <= @span(node).end
  claim every exit: Int { result.has(exit) == @are_ends(node, entry, exit) }

  join = @tree.join_at(node) else return @spans[node]
  if entry < @spans[join.upper].end { @spans[join.lower] } else { @spans[join.upper] }
}

// A cluster's least score with these two ends, in either direction.
fn Search.score(self, node: Int, one_end: Int, other_end: Int) -> F64 {
  claim identical(result, @least(node, one_end, other_end))

  join = @tree.join_at(node) else return 0.0
  @scores[node - @tree.row_count()].at(
    min(one_end, other_end) - @spans[join.upper].start,
    max(one_end, other_end) - @spans[join.lower].start,
  )
}

fn Search.step(self, from: Int, to: Int) -> Distance {
  claim identical(result, @gap(from, to))

  difference.between(@rows[from], @rows[to])
}
