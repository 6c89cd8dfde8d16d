// A clustering tree, as it's drawn beside a heat map, with its rows running from top to bottom.
//
// Nodes are numbered as in SciPy: first the rows, and then the joins, of which the last is the
// root. Nothing here recurses, since a table with thousands of equal rows has a tree that deep.
part proofs/tree

pub data Join { upper: Int, lower: Int, height: F64 }

pub type Tree { pub readonly joins: List<Join> }
  claim joins_earlier_nodes(@joins)
  // Each node but the root is a branch of exactly one join.
  claim is_permutation(branches(@joins), range_list(0, 2 * @joins.size))
  claim heights_rise(@joins)

spec fn joins_earlier_nodes(joins: [Join]) -> Bool {
  every at, join in joins {
    0 <= join.upper <= joins.size + at and 0 <= join.lower <= joins.size + at
  }
}

spec fn branches(joins: [Join]) -> [Int] { joins.flat_map(join => [join.upper, join.lower]) }

// Heights are finite and never negative, and the joins run from the lowest to the highest.
pub spec fn heights_rise(joins: [Join]) -> Bool {
  every at, join in joins {
    join.height.is_finite()
      and join.height >= 0.0
      and every earlier in 0..at { joins[earlier].height <= join.height }
  }
}

pub spec fn is_tree(joins: [Join]) -> Bool {
  joins_earlier_nodes(joins)
    and is_permutation(branches(joins), range_list(0, 2 * joins.size))
    and heights_rise(joins)
}

// The rows of a cluster, from top to bottom.
pub spec fn rows_under(joins: [Join], node: Int) -> [Int] {
  decreases node

  if node <= joins.size { return [node] }
  join = joins.get(node - joins.size - 1) else return []
  if not (0 <= join.upper < node and 0 <= join.lower < node) { return [] }
  rows_under(joins, join.upper) + rows_under(joins, join.lower)
}

// Returns none unless the joins make one tree over all the rows, from the lowest join to the root.
pub fn Tree.of(take joins: List<Join>) -> Tree? {
  claim (result is not none) == is_tree(old joins)
  claim if result is some(tree) { identical(tree.joins, old joins) }

  for at, join in joins {
    node = joins.size + 1 + at
    if not (0 <= join.upper < node and 0 <= join.lower < node) { return none }

    floor = if at == 0 { 0.0 } else { joins[at - 1].height }
    if not (join.height.is_finite() and join.height >= floor) { return none }
  }

  used = joins.flat_map(join => [join.upper, join.lower]).sorted()
  if used != List.filled_by(2 * joins.size, node => node) { return none }
  Tree { joins }
}

pub fn Tree.row_count(self) -> Int { @joins.size + 1 }
pub fn Tree.root(self) -> Int { 2 * @joins.size }

// Returns none if the node is a row.
pub fn Tree.join_at(self, node: Int) -> Join? {
  require 0 <= node <= @root()

  if node < @row_count() { none } else { @joins[node - @row_count()] }
}

// The table's rows, from top to bottom.
pub fn Tree.order(self) -> List<Int> {
  claim result == rows_under(@joins, @root())
  claim is_permutation(result, range_list(0, @row_count())) by { root_has_every_row(self) }

  var order = List<Int>(), pending: List<Int> = [@root()]
  while pending.pop() is some(node) {
    invariant every each in pending { 0 <= each <= @root() }
    invariant order + rows_pending(@joins, pending) == rows_under(@joins, @root())

    if @join_at(node) is some(join) {
      pending.extend([join.lower, join.upper])
    } else {
      order.push(node)
    }
  }

  order
}

pub fn Tree.begins_with(self, row: Int) -> Bool {
  claim result == (@first_row_of(@root()) == row)

  @order()[0] == row
}

pub spec fn Tree.first_row_of(self, node: Int) -> Int { rows_under(@joins, node).first() else 0 }
pub spec fn Tree.last_row_of(self, node: Int) -> Int { rows_under(@joins, node).last() else 0 }

// How many rows are above this one.
pub spec fn Tree.place_of(self, row: Int) -> Int {
  claim 0 <= result <= @row_count() by { root_has_every_row(self) }

  rows_under(@joins, @root()).find_where(each => each == row) else 0
}

// The places that a cluster's rows have in the order, from `start` up to but not including `end`.
pub data Span { start: Int, end: Int }

pub fn Span.size(self) -> Int { @end - @start }
pub spec fn Span.has(self, place: Int) -> Bool { @start <= place < @end }

// Whether the span of the order holds just this node's rows.
pub spec fn Tree.fills(self, node: Int, span: Span) -> Bool {
  order = rows_under(@joins, @root())
  0 <= span.start <= span.end <= order.size
    and order[span.start..span.end] == rows_under(@joins, node)
}

// Whether each join's span is its upper branch's and then its lower branch's, and a row's is one
// place.
pub spec fn Tree.is_split_by(self, spans: [Span]) -> Bool {
  spans.size == @root() + 1
    and (every span in spans { 0 <= span.start < span.end <= @row_count() })
    and (every row in 0..@row_count() { spans[row].end == spans[row].start + 1 })
    and every at, join in @joins {
      spans[@row_count() + at].splits(spans[join.upper], spans[join.lower])
    }
}

pub spec fn Span.splits(self, upper: Span, lower: Span) -> Bool {
  @start == upper.start and upper.end == lower.start and lower.end == @end
}

// Where each node's rows are.
pub fn Tree.spans(self) -> List<Span> {
  // Every cluster is contiguous.
  claim result.size == @root() + 1
  claim every node, span in result { @fills(node, span) }
  claim @is_split_by(result)

  proof root_has_every_row(self)
  sizes = @sizes()
  var spans = List.filled(sizes.size, Span { start: 0, end: sizes[@root()] })
  for at, join in reverse @joins {
    invariant spans.size == @root() + 1 and @fills(@root(), spans[@root()])
    invariant every node in 0..@root() {
      if parent(@joins, node) >= at { @fills(node, spans[node]) }
    }

    invariant every done in at..@joins.size {
      spans[@row_count() + done].splits(spans[@joins[done].upper], spans[@joins[done].lower])
    }

    proof branches_differ(self, at)
    Span { start, end } = spans[@row_count() + at]
    middle = start + sizes[join.upper]
    spans[join.upper] = Span { start, end: middle }
    spans[join.lower] = Span { start: middle, end }
  }

  spans
}

// How many rows each node has.
fn Tree.sizes(self) -> List<Int> {
  claim result.size == @root() + 1
  claim every node, size in result { size == rows_under(@joins, node).size }
  claim every size in result { size >= 1 }

  var sizes = List.filled(@row_count(), 1)
  for join in @joins { sizes.push(sizes[join.upper] + sizes[join.lower]) }
  sizes
}

// Whether each cluster has the same rows and the same height in both trees.
pub spec fn Tree.has_clusters_of(self, other: Tree) -> Bool {
  @joins.size == other.joins.size
    and (every at, join in @joins { identical(join.height, other.joins[at].height) })
    and (every node in 0..=@root() {
      is_permutation(rows_under(@joins, node), rows_under(other.joins, node))
    })
}

// Whether each join has the same two branches in both trees, either way up.
pub spec fn Tree.is_flip_of(self, other: Tree) -> Bool { differ_by_flips(@joins, other.joins) }

spec fn differ_by_flips(a: [Join], b: [Join]) -> Bool {
  a.size == b.size and every at, join in a {
    (join.upper == b[at].upper and join.lower == b[at].lower)
      or (join.upper == b[at].lower and join.lower == b[at].upper)
  }
}

// Swaps the two branches of each join whose flag is set.
pub fn Tree.flipped(self, flips: [Bool]) -> Tree {
  require flips.size == @joins.size
  claim result.has_clusters_of(self) and result.is_flip_of(self)
  claim every at, join in result.joins { (join.upper != @joins[at].upper) == flips[at] } by {
    branches_differ(self, at)
  }

  joins =
    List.filled_by(@joins.size, at => if flips[at] { @joins[at].flipped() } else { @joins[at] })
  proof flips_keep_branches(joins, @joins)
  prove every node in 0..=@root() {
    is_permutation(rows_under(joins, node), rows_under(@joins, node))
  } by {
    flips_keep_rows(joins, @joins, node)
  }

  Tree { joins }
}

// The same tree upside down.
pub fn Tree.mirrored(self) -> Tree {
  claim result.has_clusters_of(self) and result.is_flip_of(self)

  @flipped(List.filled(@joins.size, true))
}

fn Join.flipped(self) -> Join { Join { upper: @lower, lower: @upper, height: @height } }
