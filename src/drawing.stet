// The coordinates for drawing a tree beside its heat map.
import csv
import ./tree { Span, Tree }

// A point of the drawing. The rows are at positions 1, 2, 3 and so on, and at height 0.
data Point { position: F64, height: F64 }

// A join is drawn as a bracket: from `upper` out to `height`, along, and back in to `lower`.
data Bracket {
  first_row: Int,
  last_row: Int,
  height: F64,
  upper_position: F64,
  upper_height: F64,
  lower_position: F64,
  lower_height: F64,
}

Bracket is csv.Csv

// One bracket for each of the tree's joins, in the same order.
fn brackets(tree: Tree) -> List<Bracket> {
  claim result.size == tree.joins.size
  claim every at, bracket in result { identical(bracket.height, tree.joins[at].height) }
  claim every at, bracket in result {
    tree.fills(tree.row_count() + at, Span { start: bracket.first_row - 1, end: bracket.last_row })
  }

  spans = tree.spans()
  var stems = spans[..tree.row_count()].map(span => Point { position: F64(span.end), height: 0.0 })
  var drawn = List<Bracket>()
  for at, join in tree.joins {
    span = spans[tree.row_count() + at]
    upper = stems[join.upper]
    lower = stems[join.lower]
    drawn.push(Bracket {
      first_row: span.start + 1,
      last_row: span.end,
      height: join.height,
      upper_position: upper.position,
      upper_height: upper.height,
      lower_position: lower.position,
      lower_height: lower.height,
    })

    stems.push(Point { position: (upper.position + lower.position) / 2.0, height: join.height })
  }

  drawn
}

pub fn as_csv(tree: Tree) -> Text {
  var writer = csv.Writer.for_programs(',', line_ending: :lf)
  writer.write_header<Bracket>()
  for bracket in brackets(tree) {
    writer.write_record(bracket) catch e { panic("a bracket has only finite numbers: {e}") }
  }

  writer.take_text()
}
