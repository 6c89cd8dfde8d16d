part of tree

// The rows that a stack of nodes stands for. The top of the stack is drawn first.
spec fn rows_pending(joins: [Join], stack: [Int]) -> [Int] {
  top = stack.last() else return []
  rows_under(joins, top) + rows_pending(joins, stack[..stack.size - 1])
}

spec fn times_under(joins: [Join], node: Int, row: Int) -> Int {
  rows_under(joins, node).count_of(row)
}

// Counting a row under the first nodes finds it once as itself, and once for each branch it's
// under.
proof fn count_under_nodes(joins: [Join], done: Int, row: Int) {
  require joins_earlier_nodes(joins), 0 <= done <= joins.size
  decreases done
  claim range_list(0, joins.size + 1 + done).sum(node => times_under(joins, node, row))
    == range_list(0, joins.size + 1).count_of(row)
      + branches(joins[..done]).sum(node => times_under(joins, node, row))

  if done == 0 {
    count_under_rows(joins, joins.size + 1, row)
  } else {
    count_under_nodes(joins, done - 1, row)
  }
}

proof fn count_under_rows(joins: [Join], count: Int, row: Int) {
  require 0 <= count <= joins.size + 1
  decreases count
  claim range_list(0, count).sum(node => times_under(joins, node, row))
    == range_list(0, count).count_of(row)

  if count > 0 { count_under_rows(joins, count - 1, row) }
}

proof fn root_has_row_once(tree: Tree, row: Int) {
  claim rows_under(tree.joins, tree.root()).count_of(row)
    == range_list(0, tree.row_count()).count_of(row)

  count_under_nodes(tree.joins, tree.joins.size, row)

  // The branches are all the nodes but the root, so they cancel out of that count.
  permutation_sum(
    branches(tree.joins),
    range_list(0, tree.root()),
    node => times_under(tree.joins, node, row),
  )
}

proof fn root_has_every_row(tree: Tree) {
  claim is_permutation(rows_under(tree.joins, tree.root()), range_list(0, tree.row_count()))

  prove every row: Int {
    rows_under(tree.joins, tree.root()).count_of(row)
      == range_list(0, tree.row_count()).count_of(row)
  } by {
    root_has_row_once(tree, row)
  }
}

pub proof fn Tree.row_fills_its_place(self, row: Int, span: Span) {
  require 0 <= row < @row_count(), @fills(row, span)
  claim @place_of(row) == span.start

  root_has_every_row(self)
}

proof fn has_rows(tree: Tree, node: Int) {
  require 0 <= node <= tree.root()
  decreases node
  claim rows_under(tree.joins, node).size > 0
  claim every row in rows_under(tree.joins, node) { 0 <= row < tree.row_count() }

  if tree.joins.get(node - tree.row_count()) is some(join) {
    has_rows(tree, join.upper)
    has_rows(tree, join.lower)
  }
}

pub proof fn Tree.ends_come_from_branches(self, node: Int) {
  require 0 <= node <= @root()
  claim 0 <= @first_row_of(node) < @row_count() and 0 <= @last_row_of(node) < @row_count()
  claim if @joins.get(node - @row_count()) is some(join) {
    @first_row_of(node) == @first_row_of(join.upper)
      and @last_row_of(node) == @last_row_of(join.lower)
  } else {
    @first_row_of(node) == node and @last_row_of(node) == node
  }

  if @joins.get(node - @row_count()) is some(join) {
    has_rows(self, join.upper)
    has_rows(self, join.lower)
  }
}

// The index of the join that has this node as a branch, or `joins.size` if there's none.
spec fn parent(joins: [Join], node: Int) -> Int {
  joins.find_where(join => join.upper == node or join.lower == node) else joins.size
}

pub proof fn Tree.has_parent(self, node: Int) {
  require 0 <= node < @root()
  claim @joins.get(parent(@joins, node)) is some(join)
    and (join.upper == node or join.lower == node)
}

// No node is a branch twice.
pub proof fn branches_differ(tree: Tree, at: Int) {
  require 0 <= at < tree.joins.size

  spec join = tree.joins[at]
  claim join.upper != join.lower
  claim every other in at + 1..tree.joins.size {
    tree.joins[other].upper != join.upper
      and tree.joins[other].upper != join.lower
      and tree.joins[other].lower != join.upper
      and tree.joins[other].lower != join.lower
  }

  branches_by_index(tree.joins)
}

proof fn branches_by_index(joins: [Join]) {
  claim branches(joins).size == 2 * joins.size
  claim every at, join in joins {
    branches(joins)[2 * at] == join.upper and branches(joins)[2 * at + 1] == join.lower
  }
}

proof fn flips_keep_branches(a: [Join], b: [Join]) {
  require differ_by_flips(a, b)
  claim is_permutation(branches(a), branches(b))
}

proof fn flips_keep_rows(a: [Join], b: [Join], node: Int) {
  require differ_by_flips(a, b), joins_earlier_nodes(a), 0 <= node <= 2 * a.size
  decreases node
  claim is_permutation(rows_under(a, node), rows_under(b, node))

  if node > a.size {
    join = a[node - a.size - 1]
    flips_keep_rows(a, b, join.upper)
    flips_keep_rows(a, b, join.lower)
  }
}
