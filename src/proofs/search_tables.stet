// Going up the tree: each join's table holds the least cost of crossing its two branches.
part of search

spec fn Search.gap(self, from: Int, to: Int) -> F64 {
  opaque

  claim result >= 0.0

  difference.between_rows(@rows, from, to)
}

spec fn Search.span(self, node: Int) -> Span { @spans.get(node) else Span { start: 0, end: 0 } }

spec fn Search.join(self, node: Int) -> Join? { @tree.joins.get(node - @tree.row_count()) }

// Whether a cluster can be flipped to begin and end at these two places.
spec fn Search.are_ends(self, node: Int, one_end: Int, other_end: Int) -> Bool {
  join = @join(node) else return one_end == @span(node).start and other_end == one_end
  (@span(join.upper).has(one_end) and @span(join.lower).has(other_end))
    or (@span(join.lower).has(one_end) and @span(join.upper).has(other_end))
}

// What `score` returns.
spec fn Search.least(self, node: Int, one_end: Int, other_end: Int) -> F64 {
  opaque

  claim result >= 0.0

  join = @join(node) else return 0.0
  table = @scores.get(node - @tree.row_count()) else return 0.0
  table.cell(
    min(one_end, other_end) - @span(join.upper).start,
    max(one_end, other_end) - @span(join.lower).start,
  )
}

// Whether the node's own table has been worked out, if it has one.
spec fn Search.is_ready_for(self, node: Int) -> Bool {
  @tree.is_split_by(@spans)
    and 0 <= node <= @tree.root()
    and if @join(node) is some(join) {
      @scores.get(node - @tree.row_count()) is some(table) and @fits(join, table)
    }
}

spec fn Search.fits(self, join: Join, table: Grid) -> Bool {
  table.height == @span(join.upper).end - @span(join.upper).start
    and table.width == @span(join.lower).end - @span(join.lower).start
}

// Whether this is the least cost of crossing the cluster from `entry`, and then leaving it.
spec fn Search.is_least_from(
  self,
  node: Int,
  entry: Int,
  leaving: Grid,
  column: Int,
  cost: F64,
) -> Bool {
  opaque

  span = @span(node)
  (every exit in span.start..span.end {
    if @are_ends(node, entry, exit) {
      cost <= @least(node, entry, exit) + leaving.cell(exit - span.start, column)
    }
  })
    and any exit in span.start..span.end {
      @are_ends(node, entry, exit)
        and cost == @least(node, entry, exit) + leaving.cell(exit - span.start, column)
    }
}

spec fn Search.is_extension(self, node: Int, leaving: Grid, entering: Grid) -> Bool {
  entering.height == leaving.height
    and entering.width == leaving.width
    and every row in 0..leaving.height {
      every column in 0..leaving.width {
        @is_least_from(node, @span(node).start + row, leaving, column, entering.cell(row, column))
      }
    }
}

// The cost of crossing the upper branch from `first` to `above`, stepping to `below`, and crossing
// the lower branch to `last`.
spec fn Search.route(self, join: Join, first: Int, above: Int, below: Int, last: Int) -> F64 {
  @least(join.upper, first, above) + @gap(above, below) + @least(join.lower, below, last)
}

spec fn Search.is_route(self, join: Join, first: Int, above: Int, below: Int, last: Int) -> Bool {
  @are_ends(join.upper, first, above) and @are_ends(join.lower, below, last)
}

// Whether this is the cost of the cheapest route between these ends.
spec fn Search.is_least_route(self, join: Join, first: Int, last: Int, cost: F64) -> Bool {
  opaque

  (upper, lower) = (@span(join.upper), @span(join.lower))
  (every above in upper.start..upper.end {
    every below in lower.start..lower.end {
      if @is_route(join, first, above, below, last) {
        cost <= @route(join, first, above, below, last)
      }
    }
  })
    and any above in upper.start..upper.end {
      any below in lower.start..lower.end {
        @is_route(join, first, above, below, last)
          and cost == @route(join, first, above, below, last)
      }
    }
}

spec fn Search.is_table_for(self, join: Join, table: Grid) -> Bool {
  (upper, lower) = (@span(join.upper), @span(join.lower))
  @fits(join, table) and every first in upper.start..upper.end {
    every last in lower.start..lower.end {
      @is_least_route(join, first, last, table.cell(first - upper.start, last - lower.start))
    }
  }
}

spec fn Search.is_solved_up_to(self, count: Int) -> Bool {
  @tree.is_split_by(@spans)
    and @scores.size == count <= @tree.joins.size
    and every at in 0..count { @is_table_for(@tree.joins[at], @scores[at]) }
}

spec fn Search.is_turned_extension(self, node: Int, leaving: Grid, turned: Grid) -> Bool {
  turned.height == leaving.width
    and turned.width == leaving.height
    and every row in 0..leaving.height {
      every column in 0..leaving.width {
        @is_least_from(node, @span(node).start + row, leaving, column, turned.cell(column, row))
      }
    }
}

spec fn Search.has_inputs_of(self, other: Search) -> Bool {
  identical(@tree, other.tree) and identical(@rows, other.rows) and @spans == other.spans
}

// A min-plus product extends `leaving` to the entries in one branch, whose exits are in the other.
proof fn product_is_least(
  search: Search,
  node: Int,
  entries: Span,
  exits: Span,
  leaving: Grid,
  crossing: Grid,
  onward: Grid,
  product: Grid,
) {
  spec span = search.span(node)
  spec count = exits.end - exits.start

  require span.start <= exits.start < exits.end <= span.end
  require every entry in entries.start..entries.end {
    every exit in span.start..span.end { search.are_ends(node, entry, exit) == exits.has(exit) }
  }

  require every row in 0..entries.end - entries.start {
    every via in 0..count {
      identical(crossing.cell(row, via), search.least(node, entries.start + row, exits.start + via))
    }
  }

  require every via in 0..count {
    every column in 0..leaving.width {
      identical(onward.cell(via, column), leaving.cell(exits.start + via - span.start, column))
    }
  }

  require every row in 0..entries.end - entries.start {
    every column in 0..leaving.width {
      identical(product.cell(row, column), crossing.least_total(onward, row, column, count))
    }
  }

  claim every row in 0..entries.end - entries.start {
    every column in 0..leaving.width {
      search.is_least_from(node, entries.start + row, leaving, column, product.cell(row, column))
    }
  } by {
    entry = entries.start + row
    cost = product.cell(row, column)
    prove every exit in exits.start..exits.end {
      cost <= search.least(node, entry, exit) + leaving.cell(exit - span.start, column)
    } by {
      prove cost <= crossing.cell(row, exit - exits.start) + onward.cell(exit - exits.start, column)
    }

    prove any via in 0..count {
      search.are_ends(node, entry, exits.start + via)
        and cost
          == search.least(node, entry, exits.start + via)
            + leaving.cell(exits.start + via - span.start, column)
    }
  }
}

proof fn extensions_make_table(search: Search, join: Join, steps: Grid, turned: Grid, table: Grid) {
  spec upper = search.span(join.upper)
  spec lower = search.span(join.lower)

  require search.fits(join, steps)
  require every row in 0..steps.height {
    every column in 0..steps.width {
      identical(steps.cell(row, column), search.gap(upper.start + row, lower.start + column))
    }
  }

  require search.is_turned_extension(join.upper, steps, turned)
  require search.is_turned_extension(join.lower, turned, table)

  claim search.is_table_for(join, table)

  prove every first in upper.start..upper.end {
    every last in lower.start..lower.end {
      search.is_least_route(join, first, last, table.cell(first - upper.start, last - lower.start))
    }
  } by {
    cost = table.cell(first - upper.start, last - lower.start)

    two_crossings(search, join, steps, turned, first, last, cost)
  }
}

// The least of the least is the least of all.
proof fn two_crossings(
  search: Search,
  join: Join,
  steps: Grid,
  turned: Grid,
  first: Int,
  last: Int,
  cost: F64,
) {
  spec upper = search.span(join.upper)
  spec lower = search.span(join.lower)

  require every above in upper.start..upper.end {
    every below in lower.start..lower.end {
      identical(steps.cell(above - upper.start, below - lower.start), search.gap(above, below))
    }
  }

  require search.is_least_from(join.lower, last, turned, first - upper.start, cost)
  require every below in lower.start..lower.end {
    search.is_least_from(
      join.upper,
      first,
      steps,
      below - lower.start,
      turned.cell(below - lower.start, first - upper.start),
    )
  }

  claim search.is_least_route(join, first, last, cost)

  prove every above in upper.start..upper.end {
    every below in lower.start..lower.end {
      if search.is_route(join, first, above, below, last) {
        cost <= search.route(join, first, above, below, last)
      }
    }
  } by {
    partial = turned.cell(below - lower.start, first - upper.start)
    sums_keep_order(
      partial,
      search.least(join.upper, first, above) + search.gap(above, below),
      search.least(join.lower, below, last),
    )
  }

  prove every below in lower.start..lower.end {
    if search.are_ends(join.lower, last, below)
        and cost
          == search.least(join.lower, last, below)
            + turned.cell(below - lower.start, first - upper.start) {
      any above in upper.start..upper.end {
        search.is_route(join, first, above, below, last)
          and cost == search.route(join, first, above, below, last)
      }
    }
  } by {
    partial = turned.cell(below - lower.start, first - upper.start)
    prove search.is_least_from(join.upper, first, steps, below - lower.start, partial)
    prove every above in upper.start..upper.end {
      if partial
          == search.least(join.upper, first, above)
            + steps.cell(above - upper.start, below - lower.start) {
        cost == search.route(join, first, above, below, last)
      }
    } by {
      through = search.least(join.upper, first, above) + search.gap(above, below)
      sums_keep_order(through, partial, search.least(join.lower, below, last))
    }
  }
}

// Rounding never reverses the order of two sums.
proof fn sums_keep_order(less: F64, more: F64, added: F64) {
  require 0.0 <= less <= more, added >= 0.0
  claim 0.0 <= less + added <= more + added and identical(less + added, added + less)
}

proof fn ends_swap(search: Search, node: Int, one_end: Int, other_end: Int) {
  claim search.are_ends(node, one_end, other_end) == search.are_ends(node, other_end, one_end)
  claim identical(search.least(node, one_end, other_end), search.least(node, other_end, one_end))
}

// A table only depends on earlier ones, so adding another leaves it right.
proof fn one_more_solved(earlier: Search, search: Search, count: Int) {
  require earlier.is_solved_up_to(count), count < earlier.tree.joins.size
  require search.has_inputs_of(earlier)
  require search.scores.size == count + 1, identical(search.scores[..count], earlier.scores)
  require earlier.is_table_for(earlier.tree.joins[count], search.scores[count])
  claim search.is_solved_up_to(count + 1)

  prove every at in 0..count + 1 {
    search.is_table_for(search.tree.joins[at], search.scores[at])
  } by {
    table_is_kept(earlier, search, search.tree.joins[at], search.scores[at])
  }
}

proof fn table_is_kept(earlier: Search, search: Search, join: Join, table: Grid) {
  require search.has_inputs_of(earlier)
  require identical(
    search.scores.get(join.upper - search.tree.row_count()),
    earlier.scores.get(join.upper - search.tree.row_count()),
  )
  require identical(
    search.scores.get(join.lower - search.tree.row_count()),
    earlier.scores.get(join.lower - search.tree.row_count()),
  )
  require earlier.is_table_for(join, table)
  claim search.is_table_for(join, table)

  (upper, lower) = (search.span(join.upper), search.span(join.lower))
  prove every first in upper.start..upper.end {
    every last in lower.start..lower.end {
      search.is_least_route(join, first, last, table.cell(first - upper.start, last - lower.start))
    }
  } by {
    prove earlier.is_least_route(
      join,
      first,
      last,
      table.cell(first - upper.start, last - lower.start),
    )
    prove every above in upper.start..upper.end {
      every below in lower.start..lower.end {
        identical(
          search.route(join, first, above, below, last),
          earlier.route(join, first, above, below, last),
        )
          and search.is_route(join, first, above, below, last)
            == earlier.is_route(join, first, above, below, last)
      }
    }
  }
}
