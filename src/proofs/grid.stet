part of grid

proof fn band_indexes(start: Int, size: Int, height: Int, width: Int) {
  require width > 0, 0 <= start < height * width, start % (band_height * width) == 0
  require size == min(band_height * width, height * width - start)
  claim size % width == 0
  claim every at in start..start + size {
    at / width == start / width + (at - start) / width and at % width == (at - start) % width
  }
}

proof fn cells_by_index(grid: Grid) {
  claim every row in 0..grid.height {
    every column in 0..grid.width {
      at = row * grid.width + column
      0 <= at < grid.cells.size
        and at / grid.width == row
        and at % grid.width == column
        and identical(grid.cell(row, column), grid.cells[at])
    }
  }
}
