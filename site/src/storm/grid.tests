test "an amount that's added between cells goes mostly to the nearer one" {
  var grid = Grid()
  grid.add(center_of(500) + vec2(cell_size / 4, 0), 8)
  expect grid.cells[500] == 6 and grid.cells[501] == 2
  expect grid.at(center_of(500) + vec2(cell_size / 2, 0)) == 4
}

test "all of an amount lands in the grid, however far outside it's added" (x: i16, y: i16) {
  var grid = Grid()
  grid.add(vec2(F32(x), F32(y)) / 7, 1)
  expect (grid.cells.sum() - 1).abs() < 0.0001
}

test "a cell's center is in that cell" {
  for cell in 0..cell_count { expect cell_at(center_of(cell)) == cell }
}

test "below a level sheet of sources, the grid falls evenly to a pinned floor" {
  is_floor = List.filled_by(cell_count, cell => cell / columns == 35)
  var sources = Grid(), grid = Grid()
  for column in 0..columns { sources.cells[15 * columns + column] = 1 }
  for _ in 0..1000 { _ = grid.relax(sources, is_floor) }
  for row in 0..rows {
    expect (grid.cells[row * columns + 9] - F32(35 - max(row, 15))).abs() < 0.01
  }
}
