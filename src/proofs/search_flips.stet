// Coming down the tree: no flips cost less than the tables say, and the traced ones cost no more.
part of search

spec fn Search.is_solved(self) -> Bool { @is_solved_up_to(@tree.joins.size) }

spec fn Search.place(self, row: Int) -> Int { @span(row).start }

spec fn Search.has_rows_of(self, values: [List<F64>]) -> Bool {
  @rows.size == @tree.row_count()
    and values.size == @rows.size
    and every row, levels in values { identical(@rows.get(@place(row)), some(levels)) }
}

spec fn Search.has_places_of_rows(self) -> Bool {
  every row in 0..@tree.row_count() { @tree.fills(row, @span(row)) }
}

// The ends that a node has in a flipped copy of the tree.
spec fn Search.ends_in(self, flipped: Tree, node: Int) -> Ends {
  Ends { first: @place(flipped.first_row_of(node)), last: @place(flipped.last_row_of(node)) }
}

spec fn Search.are_best_ends(self, ends: Ends) -> Bool {
  root = @tree.root()
  ends.first < ends.last
    and @are_ends(root, ends.first, ends.last)
    and every first in 0..@tree.row_count() {
      every last in first + 1..@tree.row_count() {
        if @are_ends(root, first, last) {
          @least(root, ends.first, ends.last) <= @least(root, first, last)
        }
      }
    }
}

// Whether no order that begins at the same place would do better to end at another.
spec fn Search.has_best_last(self, ends: Ends) -> Bool {
  root = @tree.root()
  @are_ends(root, ends.first, ends.last) and every last: Int {
    if @are_ends(root, ends.first, last) {
      @least(root, ends.first, ends.last) <= @least(root, ends.first, last)
    }
  }
}

// Whether a join's branches can have these ends, and then cost no more than its table says.
spec fn Search.are_branch_ends(self, at: Int, ends: Ends, upper: Ends, lower: Ends) -> Bool {
  node = @tree.row_count() + at
  join = @join(node) else return false
  least = @least(node, ends.first, ends.last)
  @are_ends(node, ends.first, ends.last)
    and @are_ends(join.upper, upper.first, upper.last)
    and @are_ends(join.lower, lower.first, lower.last)
    and if ends.first > ends.last {
      lower.first == ends.first
        and upper.last == ends.last
        and @route(join, upper.last, upper.first, lower.last, lower.first) <= least
    } else {
      upper.first == ends.first
        and lower.last == ends.last
        and @route(join, upper.first, upper.last, lower.first, lower.last) <= least
    }
}

spec fn Search.is_traced(self, ends: [Ends], at: Int) -> Bool {
  @tree.joins.get(at) is some(join)
    and ends.size == @tree.root() + 1
    and @are_branch_ends(at, ends[@tree.row_count() + at], ends[join.upper], ends[join.lower])
}

proof fn table_has_least_route(search: Search, at: Int, one_end: Int, other_end: Int) {
  spec node = search.tree.row_count() + at

  require search.is_solved(),
    0 <= at < search.tree.joins.size,
    search.are_ends(node, one_end, other_end)

  spec first = min(one_end, other_end)
  spec last = max(one_end, other_end)
  claim search.span(search.tree.joins[at].upper).has(first)
    and search.span(search.tree.joins[at].lower).has(last)
  claim search.is_least_route(
    search.tree.joins[at],
    first,
    last,
    search.least(node, one_end, other_end),
  )
}

proof fn ends_are_inside(search: Search, node: Int, ends: Ends) {
  require search.tree.is_split_by(search.spans), 0 <= node <= search.tree.root()
  require search.are_ends(node, ends.first, ends.last)
  claim search.span(node).has(ends.first) and search.span(node).has(ends.last)
}

proof fn parent_is_traced(search: Search, ends: [Ends], at: Int) {
  spec node = search.tree.row_count() + at

  require 0 <= at < search.tree.joins.size, ends.size == search.tree.root() + 1

  spec root = search.tree.root()

  require search.are_ends(root, ends[root].first, ends[root].last)
  require every done in at + 1..search.tree.joins.size { search.is_traced(ends, done) }

  claim search.are_ends(node, ends[node].first, ends[node].last)

  if node < search.tree.root() { search.tree.has_parent(node) }
}

proof fn later_joins_stay_traced(search: Search, before: [Ends], ends: [Ends], at: Int) {
  require 0 <= at < search.tree.joins.size, ends.size == before.size

  spec join = search.tree.joins[at]

  require every node, each in before {
    node == join.upper or node == join.lower or ends[node] == each
  }

  require every done in at + 1..search.tree.joins.size { search.is_traced(before, done) }

  claim every done in at + 1..search.tree.joins.size { search.is_traced(ends, done) }

  branches_differ(search.tree, at)
}

// A join's ends and cost, in terms of its branches'.
proof fn join_splits(search: Search, values: [List<F64>], flipped: Tree, at: Int) {
  spec tree = search.tree

  require search.has_rows_of(values), flipped.is_flip_of(tree), 0 <= at < tree.joins.size

  spec join = tree.joins[at]
  spec node = tree.row_count() + at
  spec upper = search.ends_in(flipped, join.upper)
  spec lower = search.ends_in(flipped, join.lower)
  spec is_kept = flipped.joins[at].upper == join.upper
  claim search.ends_in(flipped, node)
    == if is_kept {
      Ends { first: upper.first, last: lower.last }
    } else {
      Ends { first: lower.first, last: upper.last }
    }

  claim identical(
    cost(values, tree, flipped, node),
    cost(values, tree, flipped, join.upper)
      + (if is_kept {
        search.gap(upper.last, lower.first)
      } else {
        search.gap(upper.first, lower.last)
      })
      + cost(values, tree, flipped, join.lower),
  )

  flipped.ends_come_from_branches(node)
  flipped.ends_come_from_branches(join.upper)
  flipped.ends_come_from_branches(join.lower)
}

proof fn routes_keep_order(upper: F64, more_upper: F64, gap: F64, lower: F64, more_lower: F64) {
  require 0.0 <= upper <= more_upper, gap >= 0.0, 0.0 <= lower <= more_lower
  claim upper + gap + lower <= more_upper + gap + more_lower

  sums_keep_order(upper + gap, more_upper + gap, lower)
}

proof fn no_flips_cost_less(search: Search, values: [List<F64>], flipped: Tree, node: Int) {
  spec tree = search.tree

  require search.is_solved(),
    search.has_rows_of(values),
    flipped.is_flip_of(tree),
    0 <= node <= tree.root()
  decreases node

  spec ends = search.ends_in(flipped, node)
  claim search.are_ends(node, ends.first, ends.last)
  claim search.least(node, ends.first, ends.last) <= cost(values, tree, flipped, node)

  at = node - tree.row_count()
  if tree.joins.get(at) is some(join) {
    no_flips_cost_less(search, values, flipped, join.upper)
    no_flips_cost_less(search, values, flipped, join.lower)
    join_splits(search, values, flipped, at)
    (upper, lower) = (search.ends_in(flipped, join.upper), search.ends_in(flipped, join.lower))
    ends_are_inside(search, join.upper, upper)

    // A flipped join crosses its branches backward, and the tables are the same in both directions.
    ends_swap(search, join.upper, upper.first, upper.last)
    ends_swap(search, join.lower, lower.first, lower.last)  // So is the lower branch's,
    ends_swap(search, node, ends.first, ends.last)          // and the join's own.

    (upper_cost, lower_cost) =
      (cost(values, tree, flipped, join.upper), cost(values, tree, flipped, join.lower))
    if flipped.joins[at].upper == join.upper {
      route_is_bounded(
        search, at, upper.first, upper.last, lower.first, lower.last, upper_cost, lower_cost,
      )
    } else {
      route_is_bounded(
        search, at, upper.last, upper.first, lower.last, lower.first, upper_cost, lower_cost,
      )
    }
  }
}

proof fn route_is_bounded(
  search: Search,
  at: Int,
  first: Int,
  above: Int,
  below: Int,
  last: Int,
  upper: F64,
  lower: F64,
) {
  require search.is_solved(), 0 <= at < search.tree.joins.size

  spec join = search.tree.joins[at]

  require search.is_route(join, first, above, below, last)
  require search.least(join.upper, first, above) <= upper,
    search.least(join.lower, below, last) <= lower

  claim search.least(search.tree.row_count() + at, first, last)
    <= upper + search.gap(above, below) + lower

  table_has_least_route(search, at, first, last)
  prove search.least(search.tree.row_count() + at, first, last)
    <= search.route(join, first, above, below, last)
  routes_keep_order(
    search.least(join.upper, first, above),
    upper,
    search.gap(above, below),
    search.least(join.lower, below, last),
    lower,
  )
}

// Whether these ends were traced, and this tree was flipped to have them.
spec fn Search.leads_to(self, ends: [Ends], flipped: Tree) -> Bool {
  flipped.is_flip_of(@tree) and ends.size == @tree.root() + 1 and every at, join in @tree.joins {
    @is_traced(ends, at)
      and (flipped.joins[at].upper != join.upper)
        == (ends[@tree.row_count() + at].first > ends[@tree.row_count() + at].last)
  }
}

proof fn traced_flips_cost_no_more(
  search: Search,
  values: [List<F64>],
  ends: [Ends],
  best: Tree,
  node: Int,
) {
  spec tree = search.tree

  require search.has_rows_of(values), search.leads_to(ends, best), 0 <= node <= tree.root()
  require search.are_ends(node, ends[node].first, ends[node].last)
  decreases node

  claim search.ends_in(best, node) == ends[node]
  claim cost(values, tree, best, node) <= search.least(node, ends[node].first, ends[node].last)

  at = node - tree.row_count()
  if tree.joins.get(at) is some(join) {
    (upper, lower) = (ends[join.upper], ends[join.lower])
    prove search.are_branch_ends(at, ends[node], upper, lower)
    traced_flips_cost_no_more(search, values, ends, best, join.upper)
    traced_flips_cost_no_more(search, values, ends, best, join.lower)
    join_splits(search, values, best, at)
    ends_swap(search, join.upper, upper.first, upper.last)
    ends_swap(search, join.lower, lower.first, lower.last)
    routes_keep_order(
      cost(values, tree, best, join.upper),
      search.least(join.upper, upper.first, upper.last),
      if best.joins[at].upper == join.upper {
        search.gap(upper.last, lower.first)
      } else {
        search.gap(upper.first, lower.last)
      },
      cost(values, tree, best, join.lower),
      search.least(join.lower, lower.first, lower.last),
    )
  }
}

proof fn traced_is_best(search: Search, values: [List<F64>], ends: [Ends], best: Tree) {
  spec tree = search.tree

  require search.is_solved(), search.has_rows_of(values), search.leads_to(ends, best)
  require search.are_best_ends(ends[tree.root()])

  claim is_best(values, tree, best)

  root = tree.root()
  traced_flips_cost_no_more(search, values, ends, best, root)
  prove every other: Tree {
    if other.is_flip_of(tree) {
      cost(values, tree, best, root) <= cost(values, tree, other, root)
    }
  } by {
    no_flips_cost_less(search, values, other, root)
    other_ends = search.ends_in(other, root)
    ends_swap(search, root, other_ends.first, other_ends.last)
  }
}

proof fn traced_is_best_with_top(
  search: Search,
  values: [List<F64>],
  ends: [Ends],
  top: Int,
  best: Tree,
) {
  spec tree = search.tree

  require search.is_solved(), search.has_rows_of(values), search.leads_to(ends, best)
  require search.has_places_of_rows(), 0 <= top < tree.row_count()
  require ends[tree.root()].first == search.place(top), search.has_best_last(ends[tree.root()])

  claim is_best_with_top(values, tree, top, best)

  root = tree.root()
  traced_flips_cost_no_more(search, values, ends, best, root)
  best.ends_come_from_branches(root)
  prove every other: Tree {
    if other.is_flip_of(tree) and other.first_row_of(root) == top {
      cost(values, tree, best, root) <= cost(values, tree, other, root)
    }
  } by {
    no_flips_cost_less(search, values, other, root)
  }
}
