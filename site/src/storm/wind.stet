// The air, as a fluid that can't be squeezed. Pushing it in one place makes it curl round in
// others.
import shading { Vec2, noise, smoothstep, vec2 }
import ./grid { Grid, cell_count, cell_size, columns, rows }

// Air can come and go at the grid's two sides.
const is_open: List<Bool> =
  List.filled_by(cell_count, cell => cell % columns == 0 or cell % columns == columns - 1)

const pressure_sweeps = 8

// The share of its speed that air loses each second.
const drag: F32 = 0.35

// From a cell's center to its left edge, and to its top edge.
const to_left: Vec2 = vec2(-cell_size / 2, 0)
const to_top: Vec2 = vec2(0, -cell_size / 2)

// `across` is the speed through each cell's left edge, and `down` is the speed through its top.
pub type Wind { across: Grid, down: Grid, pressure: Grid }

pub fn Wind.new() -> Wind { Wind { across: Grid(), down: Grid(), pressure: Grid() } }

pub fn Wind.at(self, at: Vec2) -> Vec2 { vec2(@across.at(at - to_left), @down.at(at - to_top)) }

// Drags the air near a place toward a velocity. With a `grip` of 1, the middle gets all the way.
pub fn Wind.push(edit self, at: Vec2, radius: F32, velocity: Vec2, grip: F32) {
  for row in grid.row_at(at.y - radius)..=grid.row_at(at.y + radius) {
    for column in grid.column_at(at.x - radius)..=grid.column_at(at.x + radius) {
      cell = row * columns + column
      share = min(grip, 1) * smoothstep(radius, 0, (grid.center_of(cell) - at).length())
      @across.cells[cell] += (velocity.x - @across.cells[cell]) * share
      @down.cells[cell] += (velocity.y - @down.cells[cell]) * share
    }
  }
}

// Left alone, the air settles to the `breeze`, which blows to the right if it's positive.
pub fn Wind.step(edit self, seconds: F32, breeze: F32) {
  @carry_itself(seconds, breeze)
  @stop_at_walls()
  @even_out()
}

// Each edge takes the speed of the air that's about to arrive there.
fn Wind.carry_itself(edit self, seconds: F32, breeze: F32) {
  var across = Grid(), down = Grid()
  for cell in 0..cell_count {
    center = grid.center_of(cell)
    upwind = center - @at(center) * seconds
    across.cells[cell] = shading.mix(@across.at(upwind), breeze, drag * seconds)
    down.cells[cell] = shading.mix(@down.at(upwind), 0, drag * seconds)
  }

  (@across, @down) = (across, down)
}

// No air moves in the ground, or rises past the top of the weather.
fn Wind.stop_at_walls(edit self) {
  @down.cells[..columns].fill(0)
  for cell in 0..cell_count {
    if grid.is_ground[cell] { (@across.cells[cell], @down.cells[cell]) = (0, 0) }
  }
}

// Pressure builds where more air arrives than leaves, and pushes the excess away.
fn Wind.even_out(edit self) {
  var excess = Grid()
  for cell in 0..cell_count - columns {
    excess.cells[cell] = @across.cells[cell]
      - @across.cells[cell + 1]
      + @down.cells[cell]
      - @down.cells[cell + columns]
  }

  for _ in 0..pressure_sweeps { _ = @pressure.relax(excess, is_open) }
  for cell in 1..cell_count {
    @across.cells[cell] -= @pressure.cells[cell] - @pressure.cells[cell - 1]
  }

  for cell in columns..cell_count {
    @down.cells[cell] -= @pressure.cells[cell] - @pressure.cells[cell - columns]
  }
}
