// A slow, plain model of the field that some charges make, to check field.stet and grid.stet by. It
// shares none of their code or constants, remembers nothing from step to step, and solves the
// equation by another method, in doubles, until next to no error is left.
import shading { Vec2, vec2 }
import ./land

const columns = 96
const rows = 36
const cell_size = 2.5
const potential_per_charge = 0.18
const leak = 0.012

const is_ground: List<Bool> = List.filled_by(columns * rows, cell => {
  (x, y) = (F32(cell % columns) * 2.5 - 118.75, F32(cell / columns) * 2.5 + 1.25)
  cell / columns == rows - 1 or y > land.surface_y(x)
})

pub type ExactField { potential: List<F64> }

pub fn ExactField.new(places: [Vec2], charges: [Int]) -> ExactField {
  var sources = List.filled(columns * rows, 0.0)
  for id, charge in charges {
    (corner, right, down) = locate(places[id])
    for (cell, share) in [
      (corner, (1 - right) * (1 - down)),
      (corner + 1, right * (1 - down)),
      (corner + columns, (1 - right) * down),
      (corner + columns + 1, right * down),
    ] {
      if not is_ground[cell] { sources[cell] += F64(charge) * potential_per_charge * share }
    }
  }

  ExactField { potential: solve(sources) }
}

pub fn ExactField.strength_at(self, at: Vec2) -> F64 {
  (corner, right, down) = locate(at)
  (a, b) = (@potential[corner], @potential[corner + 1])
  (c, d) = (@potential[corner + columns], @potential[corner + columns + 1])
  (x, y) = ((b - a) * (1 - down) + (d - c) * down, (c - a) * (1 - right) + (d - b) * right)
  (x * x + y * y).sqrt() / cell_size
}

// The cell whose center is above and left of a place, and how many cells right and down of it that
// is.
fn locate(at: Vec2) -> (Int, F64, F64) {
  x = ((F64(at.x) + 118.75) / cell_size).clamp(0, F64(columns - 1))
  y = ((F64(at.y) - 1.25) / cell_size).clamp(0, F64(rows - 1))
  (column, row) = (x.to_int_clamped(0, columns - 2), y.to_int_clamped(0, rows - 2))
  (row * columns + column, x - F64(column), y - F64(row))
}

// The sources that would make this potential, by Gauss's law.
fn sources_of(potential: [F64]) -> List<F64> {
  List.filled_by(columns * rows, cell => {
    if is_ground[cell] { return 0.0 }
    here = potential[cell]
    var outflow = here * leak + here - potential[cell + columns]
    if cell >= columns { outflow += here - potential[cell - columns] }
    if cell % columns > 0 { outflow += here - potential[cell - 1] }
    if cell % columns < columns - 1 { outflow += here - potential[cell + 1] }
    outflow
  })
}

// The method of conjugate gradients.
fn solve(sources: [F64]) -> List<F64> {
  var potential = List.filled(sources.size, 0.0)
  var missing: List<F64> = sources
  var heading: List<F64> = sources
  var error = dot(missing, missing)
  while error > 1e-10 {
    effect = sources_of(heading)
    stride = error / dot(heading, effect)
    for cell in 0..sources.size {
      potential[cell] += heading[cell] * stride
      missing[cell] -= effect[cell] * stride
    }

    error_before = replace(edit error, dot(missing, missing))
    for cell, edit part in heading { part = missing[cell] + part * error / error_before }
  }

  potential
}

fn dot(a: [F64], b: [F64]) -> F64 {
  var sum = 0.0
  for k, x in a { sum += x * b[k] }
  sum
}
