// A rectangle of costs, and the min-plus product, which is where the search spends its time.

// The rows of a product that are worked out together, so that they share each read of the right
// side while it's in the cache.
const band_height = 16

pub type Grid { pub readonly height: Size, pub readonly width: Size, cells: List<F64> }
  where height > 0, width > 0, cells.size == height * width

pub fn Grid.filled_by(height: Size, width: Size, cell: pure fn(Int, Int) -> F64) -> Grid {
  var cells = List.filled(height * width, 0.0)
  cells.parallel_chunks(band_height * width, (start, edit band) => {
    for column in 0..width {
      for row in 0..band.size / width {
        band[row * width + column] = cell(start / width + row, column)
      }
    }
  })

  Grid { height, width, cells }
}

pub fn Grid.at(self, row: Int, column: Int) -> F64 {
  require 0 <= row < @height, 0 <= column < @width

  @cells[row * @width + column]
}

pub fn Grid.transposed(self) -> Grid {
  Grid.filled_by(@width, @height, (row, column) => @at(column, row))
}

pub fn Grid.rows(self, start: Size, end: Size) -> Grid {
  Grid { height: end - start, width: @width, cells: @cells[start * @width..end * @width] }
}

pub fn Grid.above(take self, below: Grid) -> Grid {
  require below.width == @width

  Grid { height: @height + below.height, width: @width, cells: take @cells + below.cells }
}

// Each cell (row, column) of the result is the least `self(row, via) + right(via, column)`.
pub fn Grid.min_plus(self, right: Grid) -> Grid {
  require right.height == @width

  width = right.width
  var cells = List.filled(@height * width, F64.infinity())
  cells.parallel_chunks(band_height * width, (start, edit band) => {
    for via in 0..@width {
      onward = right.cells[via * width..(via + 1) * width]
      for row in 0..band.size / width {
        relax(edit band[row * width..(row + 1) * width], @at(start / width + row, via), onward)
      }
    }
  })

  Grid { height: @height, width, cells }
}

simd fn relax(edit least: [F64], cost: F64, onward: [F64]) {
  require onward.size == least.size

  for at in 0..least.size {
    total = cost + onward[at]
    least[at] = if total < least[at] { total } else { least[at] }
  }
}
