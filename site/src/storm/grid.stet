// A number for each square cell of the sky. The wind and the electric field are both made of these.
import shading { Vec2, clamp, mix, vec2 }
import ./land

pub const columns = 96
pub const rows = 36
pub const cell_count = columns * rows
pub const cell_size: F32 = 2.5

pub const top_left: Vec2 = vec2(-120, 0)
pub const extent: Vec2 = vec2(240, 90)

// The cells come in rows from the top.
pub data Grid { cells: List<F32> }

pub fn Grid.new() -> Grid { Grid { cells: List.filled(cell_count, F32(0)) } }

pub fn center_of(cell: Int) -> Vec2 {
  top_left + (vec2(F32(cell % columns), F32(cell / columns)) + 0.5) * cell_size
}

// For a place outside the grid, these give the nearest column or row.
pub fn column_at(x: F32) -> Int {
  ((x - top_left.x) / cell_size).to_int_clamped(0, columns - 1)
}

pub fn row_at(y: F32) -> Int { ((y - top_left.y) / cell_size).to_int_clamped(0, rows - 1) }

pub fn cell_at(at: Vec2) -> Int { row_at(at.y) * columns + column_at(at.x) }

pub const is_ground: List<Bool> = List.filled_by(
  cell_count,
  cell => cell / columns == rows - 1 or land.is_underground(center_of(cell)),
)

// The top left of the four cells around a place, and how far the place is toward the bottom right.
inline fn surround(at: Vec2) -> (Int, Vec2) {
  x = clamp((at.x - top_left.x) / cell_size - 0.5, 0, F32(columns - 1))
  y = clamp((at.y - top_left.y) / cell_size - 0.5, 0, F32(rows - 1))
  (column, row) = (x.to_int_clamped(0, columns - 2), y.to_int_clamped(0, rows - 2))
  (row * columns + column, vec2(x - F32(column), y - F32(row)))
}

// Blends the four cells around a place.
pub fn Grid.at(self, at: Vec2) -> F32 {
  (cell, part) = surround(at)
  above = mix(@cells[cell], @cells[cell + 1], part.x)
  below = mix(@cells[cell + columns], @cells[cell + columns + 1], part.x)
  mix(above, below, part.y)
}

// How fast `at` rises to the right and downward.
pub fn Grid.slope_at(self, at: Vec2) -> Vec2 {
  (cell, part) = surround(at)
  (a, b) = (@cells[cell], @cells[cell + 1])
  (c, d) = (@cells[cell + columns], @cells[cell + columns + 1])
  vec2(mix(b - a, d - c, part.y), mix(c - a, d - b, part.x)) / cell_size
}

// Shares an amount among the four cells around a place.
pub fn Grid.add(edit self, at: Vec2, amount: F32) {
  (cell, part) = surround(at)
  @cells[cell] += amount * (1 - part.x) * (1 - part.y)
  @cells[cell + 1] += amount * part.x * (1 - part.y)
  @cells[cell + columns] += amount * (1 - part.x) * part.y
  @cells[cell + columns + 1] += amount * part.x * part.y
}

// Going this many times as far as each cell asks for makes the grid settle much sooner.
const overshoot: F32 = 1.85

// Works toward the solution of Poisson's equation, in which what flows from each cell to its four
// neighbors equals its source, less `leak` times its value. Pinned cells stay at zero, and nothing
// crosses the grid's edge. Returns the most that any cell was out by.
pub fn Grid.relax(edit self, sources: Grid, is_pinned: [Bool], leak: F32 = 0) -> F32 {
  share = 1 / (4 + leak)
  var worst: F32 = 0

  // The cells take turns as the two colors of a chessboard, so that neither side is favored.
  for color in 0..2 {
    for row in 0..rows {
      (above, here, below) =
        (max(row - 1, 0) * columns, row * columns, min(row + 1, rows - 1) * columns)
      for column in (row + color) % 2..columns by 2 {
        if is_pinned[here + column] { continue }
        neighbors = @cells[above + column]
          + @cells[below + column]
          + @cells[here + max(column - 1, 0)]
          + @cells[here + min(column + 1, columns - 1)]
        error = (neighbors + sources.cells[here + column]) * share - @cells[here + column]
        @cells[here + column] += error * overshoot
        if error.abs() > worst { worst = error.abs() }
      }
    }
  }

  worst
}
