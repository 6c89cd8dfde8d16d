import random

// These sizes reach past two bands.
type Side = Int where 1 <= it <= 40

fn random_grid(height: Side, width: Side, edit rng: random.Rng) -> Grid {
  Grid { height, width, cells: List.filled_by(height * width, _ => rng.float()) }
}

test "grids are built, turned, cut and stacked by rows" {
  grid = Grid.filled_by(2, 3, (row, column) => F64(10 * row + column))
  expect grid.cells == [0.0, 1.0, 2.0, 10.0, 11.0, 12.0]
  expect grid.transposed().cells == [0.0, 10.0, 1.0, 11.0, 2.0, 12.0]
  expect grid.rows(1, 2).above(grid.rows(0, 1)).cells == [10.0, 11.0, 12.0, 0.0, 1.0, 2.0]
}

test "the product matches its definition" (height: Side, middle: Side, width: Side, seed: u32) {
  var rng = random.new(seed)
  left = random_grid(height, middle, edit rng)
  right = random_grid(middle, width, edit rng)
  product = left.min_plus(right)
  for row in 0..height {
    for column in 0..width {
      totals = List.filled_by(middle, via => left.at(row, via) + right.at(via, column))
      expect product.at(row, column) == totals.min_by(total => total)
    }
  }
}
