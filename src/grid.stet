// A rectangle of costs, and the min-plus product, which is where the search spends its time.
part proofs/grid

// The rows of a product that are worked out together, so that they share each read of the right
// side while it's in the cache.
const band_height = 16

pub type Cost = F64 where it >= 0.0

pub type Grid { pub readonly height: Size, pub readonly width: Size, cells: List<F64> }
  where height > 0, width > 0, cells.size == height * width
  claim every cost in @cells { cost >= 0.0 }

// What `at` returns, for claims.
pub spec fn Grid.cell(self, row: Int, column: Int) -> F64 {
  opaque

  claim result >= 0.0

  @cells.get(row * @width + column) else 0.0
}

// Whether the call returns, and with this cost.
spec fn gives(cell: pure fn(Int, Int) -> Cost, row: Int, column: Int, cost: F64) -> Bool {
  if cell(row, column) returns given { return identical(given, cost) }
  false
}

pub fn Grid.filled_by(height: Size, width: Size, cell: pure fn(Int, Int) -> Cost) -> Grid {
  claim result.height == height and result.width == width
  claim every row in 0..height {
    every column in 0..width { gives(cell, row, column, result.cell(row, column)) }
  }

  var cells = List.filled(height * width, 0.0)
  cells.parallel_chunks(band_height * width, (start, edit band) => {
    invariant cells.size == height * width
    invariant every at in 0..min(start, cells.size) {
      gives(cell, at / width, at % width, cells[at])
    }

    invariant every cost in cells { cost >= 0.0 }

    proof band_indexes(start, band.size, height, width)
    fill_band(start / width, width, edit band, cell)
    prove every at in start..start + band.size {
      gives(cell, at / width, at % width, band[at - start])
    }
  })

  grid = Grid { height, width, cells }
  proof cells_by_index(grid)
  grid
}

fn fill_band(top: Int, width: Size, edit band: [F64], cell: pure fn(Int, Int) -> Cost) {
  proved require width > 0, band.size % width == 0
  claim every at, cost in band {
    cost >= 0.0 and gives(cell, top + at / width, at % width, cost)
  }

  for column in 0..width {
    for row in 0..band.size / width {
      invariant every at, cost in band {
        if at % width < column or (at % width == column and at / width < row) {
          cost >= 0.0 and gives(cell, top + at / width, at % width, cost)
        }
      }

      band[row * width + column] = cell(top + row, column)
    }
  }
}

pub fn Grid.at(self, row: Int, column: Int) -> F64 {
  require 0 <= row < @height, 0 <= column < @width
  claim identical(result, @cell(row, column))

  @cells[row * @width + column]
}

// The row and column of the least cost. Of equal ones, it's the first.
pub fn Grid.cheapest_cell(self) -> (Int, Int) {
  claim 0 <= result.0 < @height and 0 <= result.1 < @width
  claim every row in 0..@height {
    every column in 0..@width { @cell(result.0, result.1) <= @cell(row, column) }
  }

  var best = 0
  for at, cost in @cells {
    // `best` is the cheapest cell so far.
    invariant 0 <= best < @cells.size and every earlier in 0..at { @cells[best] <= @cells[earlier] }

    if cost < @cells[best] { best = at }
  }

  (best / @width, best % @width)
}

pub fn Grid.transposed(self) -> Grid {
  claim result.height == @width and result.width == @height
  claim every row in 0..@width {
    every column in 0..@height { identical(result.cell(row, column), @cell(column, row)) }
  }

  Grid.filled_by(@width, @height, (row, column) => @at(column, row))
}

pub fn Grid.rows(self, start: Size, end: Size) -> Grid {
  claim result.height == end - start and result.width == @width
  claim every row in 0..end - start {
    every column in 0..@width {
      identical(result.cell(row, column), @cell(start + row, column))
    }
  }

  Grid { height: end - start, width: @width, cells: @cells[start * @width..end * @width] }
}

pub fn Grid.above(take self, below: Grid) -> Grid {
  require below.width == @width
  spec top = old self
  claim result.height == top.height + below.height and result.width == top.width
  claim every row in 0..result.height {
    every column in 0..result.width {
      identical(
        result.cell(row, column),
        if row < top.height { top.cell(row, column) } else { below.cell(row - top.height, column) },
      )
    }
  }

  Grid { height: @height + below.height, width: @width, cells: take @cells + below.cells }
}

// The least `self(row, via) + right(via, column)` for a `via` below `count`.
pub spec fn Grid.least_total(self, right: Grid, row: Int, column: Int, count: Int) -> F64 {
  decreases count
  claim result >= 0.0
  claim every via in 0..count { result <= @cell(row, via) + right.cell(via, column) }
  claim count <= 0 or any via in 0..count { result == @cell(row, via) + right.cell(via, column) }

  if count <= 0 { return F64.infinity() }
  lesser(
    @cell(row, count - 1) + right.cell(count - 1, column),
    @least_total(right, row, column, count - 1),
  )
}

spec fn lesser(a: F64, b: F64) -> F64 {
  if a < b { a } else { b }
}

pub fn Grid.min_plus(self, right: Grid) -> Grid {
  require right.height == @width
  claim result.height == @height and result.width == right.width
  claim every row in 0..@height {
    every column in 0..right.width {
      identical(result.cell(row, column), @least_total(right, row, column, @width))
    }
  }

  width = right.width
  var cells = List.filled(@height * width, 0.0)
  cells.parallel_chunks(band_height * width, (start, edit band) => {
    invariant every at in 0..min(start, cells.size) {
      identical(cells[at], @least_total(right, at / width, at % width, @width))
    }

    proof band_indexes(start, band.size, @height, width)
    @multiply_band(right, start / width, edit band)
  })

  product = Grid { height: @height, width, cells }
  proof cells_by_index(product)
  product
}

// Works out the product's rows from `top` on, as many as `band` holds.
fn Grid.multiply_band(self, right: Grid, top: Int, edit band: [F64]) {
  proved require right.height == @width, band.size % right.width == 0
  claim every at, cost in band {
    identical(cost, @least_total(right, top + at / right.width, at % right.width, @width))
  }

  width = right.width
  band.fill(F64.infinity())
  for via in 0..@width {
    onward = right.cells[via * width..(via + 1) * width]
    prove every column, cost in onward { identical(cost, right.cell(via, column)) }
    for row in 0..band.size / width {
      invariant every at, cost in band {
        identical(
          cost,
          @least_total(
            right,
            top + at / width,
            at % width,
            if at < row * width { via + 1 } else { via },
          ),
        )
      }

      relax(edit band[row * width..(row + 1) * width], @at(top + row, via), onward)
    }
  }
}

simd fn relax(edit least: [F64], cost: F64, onward: [F64]) {
  require onward.size == least.size
  claim every at in 0..least.size {
    identical(least[at], lesser(cost + onward[at], (old least)[at]))
  }

  for at in 0..least.size {
    total = cost + onward[at]
    least[at] = if total < least[at] { total } else { least[at] }
  }
}
