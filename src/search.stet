// Finds the flips that minimize the differences between neighboring rows, by the dynamic program of
// Bar-Joseph, Gifford and Jaakkola (2001). It takes up to cubic time, and quadratic memory.
//
// However a cluster is flipped, one of its two end rows comes from each branch. Going up the tree,
// the search finds each cluster's least score for each such pair of ends. Coming down, it picks the
// pairs. Rows are named by their *places* in the unflipped order, so that a cluster is a range.
part proofs/search_tables

import ./difference { Distance }
import ./grid { Grid }
import ./tree { Join, Span, Tree }

type Search {
  tree: Tree,
  spans: List<Span>,
  rows: List<List<F64>>,  // by place

  // For each join, the least scores. The grid has a row for each end in the upper branch, and a
  // column for each end in the lower one.
  scores: List<Grid>,
}

// The places of the rows that a cluster will begin and end with.
data Ends { first: Int, last: Int }

fn Ends.is_flipped(self) -> Bool { @first > @last }

// Returns a flag for each join. The root's is never set, since an order ties with its mirror image.
pub fn best_flips(tree: Tree, values: [List<F64>]) -> List<Bool> {
  require values.size == tree.row_count()

  if tree.joins.is_empty() { return [] }
  Search.solved(tree, values).trace_back()
}

fn Search.solved(tree: Tree, values: [List<F64>]) -> Search {
  proved require values.size == tree.row_count()
  claim identical(result.tree, tree) and result.is_solved_up_to(tree.joins.size)

  rows = tree.order().map(row => values[row])
  var search = Search { tree, spans: tree.spans(), rows, scores: [] }
  spec start = search
  for at, join in tree.joins {
    invariant search.has_inputs_of(start)
    invariant search.is_solved_up_to(at)

    spec earlier = search
    search.scores.push(search.scores_of(join))
    proof one_more_solved(earlier, search, at)
  }

  search
}

// Starts with the steps from each upper row to each lower row, and extends them back through the
// upper branch and on through the lower one.
fn Search.scores_of(self, join: Join) -> Grid {
  proved require @is_ready_for(join.upper) and @is_ready_for(join.lower)
  claim @is_table_for(join, result)

  upper = @spans[join.upper]
  lower = @spans[join.lower]
  steps = Grid.filled_by(
    upper.size(),
    lower.size(),
    (row, column) => @step(upper.start + row, lower.start + column),
  )

  spec direct = steps
  through_upper = @extend_through(join.upper, steps).transposed()
  spec halfway = through_upper
  table = @extend_through(join.lower, through_upper).transposed()
  proof extensions_make_table(self, join, direct, halfway, table)
  table
}

// `leaving` has a row of costs for leaving the cluster at each of its places. The result has a row
// for entering at each place, crossing the whole cluster and then leaving, in the cheapest way.
fn Search.extend_through(self, node: Int, take leaving: Grid) -> Grid {
  proved require @is_ready_for(node) and leaving.height == @spans[node].size()
  claim @is_extension(node, old leaving, result)

  if node < @tree.row_count() { return leaving }

  crossing = @scores[node - @tree.row_count()]
  middle = crossing.height
  from_upper = crossing.min_plus(leaving.rows(middle, leaving.height))
  from_lower = crossing.transposed().min_plus(leaving.rows(0, middle))
  proof {
    join = @tree.joins[node - @tree.row_count()]
    (upper, lower) = (@spans[join.upper], @spans[join.lower])
    product_is_least(
      self,
      node,
      upper,
      lower,
      leaving,
      crossing,
      leaving.rows(middle, leaving.height),
      from_upper,
    )
    product_is_least(
      self,
      node,
      lower,
      upper,
      leaving,
      crossing.transposed(),
      leaving.rows(0, middle),
      from_lower,
    )
  }

  from_upper.above(from_lower)
}

fn Search.trace_back(self) -> List<Bool> {
  var ends = List.filled(@spans.size, @best_ends())
  for at, join in reverse @tree.joins {
    (upper, lower) = @branch_ends(join, ends[@tree.row_count() + at])
    ends[join.upper] = upper
    ends[join.lower] = lower
  }

  ends[@tree.row_count()..].map(each => each.is_flipped())
}

// The ends for the upper and the lower branch that give a cluster with these ends its least score.
fn Search.branch_ends(self, join: Join, ends: Ends) -> (Ends, Ends) {
  upper_end = min(ends.first, ends.last)
  lower_end = max(ends.first, ends.last)

  // This adds in the same order as `scores_of`, even if the cluster is flipped, so it rounds alike.
  (upper_exit, lower_exit) = cheapest_pair(
    @exits(join.upper, upper_end),
    @exits(join.lower, lower_end),
    (upper_exit, lower_exit) => @score(join.upper, upper_end, upper_exit)
      + @step(upper_exit, lower_exit)
      + @score(join.lower, lower_exit, lower_end),
  )

  if ends.is_flipped() {
    (Ends { first: upper_exit, last: upper_end }, Ends { first: lower_end, last: lower_exit })
  } else {
    (Ends { first: upper_end, last: upper_exit }, Ends { first: lower_exit, last: lower_end })
  }
}

fn Search.best_ends(self) -> Ends {
  root = @tree.join_at(@tree.root()) else panic("a tree of one row isn't searched")
  (first, last) = cheapest_pair(
    @spans[root.upper],
    @spans[root.lower],
    (first, last) => @score(@tree.root(), first, last),
  )
  Ends { first, last }
}

// The places where a cluster can end if its other end is at `entry`.
fn Search.exits(self, node: Int, entry: Int) -> Span {
  join = @tree.join_at(node) else return @spans[node]
  if entry < @spans[join.upper].end { @spans[join.lower] } else { @spans[join.upper] }
}

// A cluster's least score with these two ends, in either direction.
fn Search.score(self, node: Int, one_end: Int, other_end: Int) -> F64 {
  join = @tree.join_at(node) else return 0.0
  @scores[node - @tree.row_count()].at(
    min(one_end, other_end) - @spans[join.upper].start,
    max(one_end, other_end) - @spans[join.lower].start,
  )
}

fn Search.step(self, from: Int, to: Int) -> Distance {
  claim identical(result, @gap(from, to))

  difference.between(@rows[from], @rows[to])
}

fn cheapest_pair(firsts: Span, seconds: Span, cost: fn(Int, Int) -> F64) -> (Int, Int) {
  var best = (firsts.start, seconds.start), least = F64.infinity()
  for first in firsts.start..firsts.end {
    for second in seconds.start..seconds.end {
      candidate = cost(first, second)
      if candidate < least { (best, least) = ((first, second), candidate) }
    }
  }

  best
}
