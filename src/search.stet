// Finds the flips that minimize the differences between neighboring rows, by the dynamic program of
// Bar-Joseph, Gifford and Jaakkola (2001). It takes up to cubic time, and quadratic memory.
//
// However a cluster is flipped, one of its two end rows comes from each branch. Going up the tree,
// the search finds each cluster's least score for each such pair of ends. Coming down, it picks the
// pairs. Rows are named by their *places* in the unflipped order, so that a cluster is a range.
import ./difference
import ./grid { Grid }
import ./tree { Join, Span, Tree }

type Search {
  tree: Tree,
  spans: List<Span>,
  rows: List<List<F64>>,  // by place

  // For each join, the least scores. The grid has a row for each end in the upper branch, and a
  // column for each end in the lower one.
  scores: List<Grid>,
}

// The places of the rows that a cluster will begin and end with.
data Ends { first: Int, last: Int }

// Returns a flag for each join. The root's is never set, since an order ties with its mirror image.
pub fn best_flips(tree: Tree, values: [List<F64>]) -> List<Bool> {
  require values.size == tree.row_count()

  if tree.joins.is_empty() { return [] }
  rows = tree.order().map(row => values[row])
  var search = Search { tree, spans: tree.spans(), rows, scores: [] }
  for join in tree.joins { search.scores.push(search.scores_of(join)) }
  search.trace_back()
}

// Starts with the steps from each upper row to each lower row, and extends them back through the
// upper branch and on through the lower one.
fn Search.scores_of(self, join: Join) -> Grid {
  upper = @spans[join.upper]
  lower = @spans[join.lower]
  steps = Grid.filled_by(
    upper.size(),
    lower.size(),
    (row, column) => @step(upper.start + row, lower.start + column),
  )

  through_upper = @extend_through(join.upper, steps).transposed()
  @extend_through(join.lower, through_upper).transposed()
}

// `leaving` has a row of costs for leaving the cluster at each of its places. The result has a row
// for entering at each place, crossing the whole cluster and then leaving, in the cheapest way.
fn Search.extend_through(self, node: Int, take leaving: Grid) -> Grid {
  if node < @tree.row_count() { return leaving }

  crossing = @scores[node - @tree.row_count()]
  middle = crossing.height
  from_upper = crossing.min_plus(leaving.rows(middle, leaving.height))
  from_lower = crossing.transposed().min_plus(leaving.rows(0, middle))
  from_upper.above(from_lower)
}

fn Search.trace_back(self) -> List<Bool> {
  var flips = List.filled(@tree.joins.size, false)
  var pending: List<(Int, Ends)> = [(@tree.root(), @best_ends())]
  while pending.pop() is some((node, ends)) {
    join = @tree.join_at(node) else continue
    is_flipped = ends.first > ends.last
    flips[node - @tree.row_count()] = is_flipped

    (top, bottom) = if is_flipped { (join.lower, join.upper) } else { (join.upper, join.lower) }
    (above, below) = cheapest_pair(
      @exits(top, ends.first),
      @exits(bottom, ends.last),
      (above, below) => @score(top, ends.first, above)
        + @step(above, below)
        + @score(bottom, below, ends.last),
    )
    pending.push((top, Ends { first: ends.first, last: above }))
    pending.push((bottom, Ends { first: below, last: ends.last }))
  }

  flips
}

fn Search.best_ends(self) -> Ends {
  root = @tree.join_at(@tree.root()) else panic("a tree of one row isn't searched")
  (first, last) = cheapest_pair(
    @spans[root.upper],
    @spans[root.lower],
    (first, last) => @score(@tree.root(), first, last),
  )
  Ends { first, last }
}

// The places where a cluster can end if its other end is at `entry`.
fn Search.exits(self, node: Int, entry: Int) -> Span {
  join = @tree.join_at(node) else return @spans[node]
  if entry < @spans[join.upper].end { @spans[join.lower] } else { @spans[join.upper] }
}

// A cluster's least score with these two ends, in either direction.
fn Search.score(self, node: Int, one_end: Int, other_end: Int) -> F64 {
  join = @tree.join_at(node) else return 0.0
  @scores[node - @tree.row_count()].at(
    min(one_end, other_end) - @spans[join.upper].start,
    max(one_end, other_end) - @spans[join.lower].start,
  )
}

fn Search.step(self, from: Int, to: Int) -> F64 { difference.between(@rows[from], @rows[to]) }

fn cheapest_pair(firsts: Span, seconds: Span, cost: fn(Int, Int) -> F64) -> (Int, Int) {
  var best = (firsts.start, seconds.start), least = F64.infinity()
  for first in firsts.start..firsts.end {
    for second in seconds.start..seconds.end {
      candidate = cost(first, second)
      if candidate < least { (best, least) = ((first, second), candidate) }
    }
  }

  best
}
