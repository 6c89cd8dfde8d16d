// The coordinates for drawing a tree beside its heat map.
import csv
import ./tree { Span, Tree }

// A point of the drawing. The rows are at positions 1, 2, 3 and so on, and at height 0.
data Point { position: F64, height: F64 }

// A join is drawn as a bracket: from `upper` out to `height`, along, and back in to `lower`.
data Bracket {
  first_row: Int,
  last_row: Int,
  height: F64,
  upper_position: F64,
  upper_height: F64,
  lower_position: F64,
  lower_height: F64,
}

Bracket is csv.Csv

// Where a node's stem starts: at its row, or at the middle of its bracket.
spec fn stem(tree: Tree, node: Int) -> Point {
  require 0 <= node <= tree.root()
  decreases node

  if node < tree.row_count() {
    return Point { position: F64(tree.place_of(node) + 1), height: 0.0 }
  }

  join = tree.joins[node - tree.row_count()]
  middle = (stem(tree, join.upper).position + stem(tree, join.lower).position) / 2.0
  Point { position: middle, height: join.height }
}

spec fn Bracket.starts_at(self, upper: Point, lower: Point) -> Bool {
  identical(Point { position: @upper_position, height: @upper_height }, upper)
    and identical(Point { position: @lower_position, height: @lower_height }, lower)
}

// It isn't upside down or inside out, and doesn't reach outside its own rows.
spec fn Bracket.is_drawable(self) -> Bool {
  F64(@first_row) <= @upper_position < @lower_position <= F64(@last_row)
    and 0.0 <= @upper_height <= @height
    and 0.0 <= @lower_height <= @height
    and @height.is_finite()
}

// One bracket for each of the tree's joins, in the same order.
fn brackets(tree: Tree) -> List<Bracket> {
  claim result.size == tree.joins.size
  claim every at, bracket in result { identical(bracket.height, tree.joins[at].height) }
  claim every at, bracket in result {
    tree.fills(tree.row_count() + at, Span { start: bracket.first_row - 1, end: bracket.last_row })
  }

  claim every at, join in tree.joins {
    result[at].starts_at(stem(tree, join.upper), stem(tree, join.lower))
  }

  claim every bracket in result { bracket.is_drawable() }

  spans = tree.spans()
  prove every row in 0..tree.row_count() { tree.place_of(row) == spans[row].start } by {
    tree.row_fills_its_place(row, spans[row])
  }

  var stems = spans[..tree.row_count()].map(span => Point { position: F64(span.end), height: 0.0 })
  var drawn = List<Bracket>()
  for at, join in tree.joins {
    invariant stems.size == tree.row_count() + at and drawn.size == at
    invariant every node, point in stems { identical(point, stem(tree, node)) }
    invariant every node, point in stems {
      F64(spans[node].start + 1) <= point.position <= F64(spans[node].end)
    }

    invariant every done, bracket in drawn {
      bracket.starts_at(stem(tree, tree.joins[done].upper), stem(tree, tree.joins[done].lower))
    }

    invariant every bracket in drawn { bracket.is_drawable() }

    span = spans[tree.row_count() + at]
    upper = stems[join.upper]
    lower = stems[join.lower]
    proof middle_is_between(upper.position, lower.position, spans[join.upper].end)
    drawn.push(Bracket {
      first_row: span.start + 1,
      last_row: span.end,
      height: join.height,
      upper_position: upper.position,
      upper_height: upper.height,
      lower_position: lower.position,
      lower_height: lower.height,
    })

    stems.push(Point { position: (upper.position + lower.position) / 2.0, height: join.height })
  }

  drawn
}

pub fn as_csv(tree: Tree) -> Text {
  var writer = csv.Writer.for_programs(',', line_ending: :lf)
  writer.write_header<Bracket>()
  for bracket in brackets(tree) {
    writer.write_record(bracket) catch e { panic("a bracket has only finite numbers: {e}") }
  }

  writer.take_text()
}

proof fn middle_is_between(upper: F64, lower: F64, row: Int) {
  require 1 <= row <= 1 << 48, 1.0 <= upper <= F64(row), F64(row + 1) <= lower <= 3e14
  claim upper <= (upper + lower) / 2.0 <= lower and upper < lower
}
