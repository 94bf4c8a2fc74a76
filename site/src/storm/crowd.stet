// Finds the grains that are near a place, and those that have just run into each other.
import shading { Vec2 }
import ./charges { GrainId }
import ./grain { Grain }
import ./grid { cell_count, columns }

// Two grains touch when they're closer than this.
const touching: F32 = 0.5

// The grains that are aloft, sorted by their cells. A cell's run begins at its place in `starts`.
pub type Crowd { ids: List<GrainId>, starts: List<Int> }

pub data Hit { small: GrainId, large: GrainId }

// Whether it's between a small grain and a large one that are touching in the air.
pub spec fn Hit.is_contact(self, grains: [Grain]) -> Bool {
  grains.get(@small) is some(small)
    and grains.get(@large) is some(large)
    and small.is_aloft
    and not small.is_large()
    and large.is_aloft
    and large.is_large()
    and (small.at - large.at).length_squared() < touching * touching
}

pub fn Crowd.new(grains: [Grain]) -> Crowd {
  var starts = List.filled(cell_count + 1, 0)
  for grain in grains {
    if grain.is_aloft { starts[grid.cell_at(grain.at)] += 1 }
  }

  for cell in 0..cell_count { starts[cell + 1] += starts[cell] }

  // Each run is filled from its end, which leaves its start behind.
  var ids: List<GrainId> = List.filled(starts[cell_count], 0)
  for id, grain in grains {
    if not grain.is_aloft { continue }
    cell = grid.cell_at(grain.at)
    starts[cell] -= 1
    ids[starts[cell]] = id
  }

  Crowd { ids, starts }
}

// It looks at `is_aloft` again, so that no proof has to rely on the sort.
pub fn Crowd.each_near(self, grains: [Grain], at: Vec2, radius: F32, visit: fn(GrainId)) {
  (left, right) = (grid.column_at(at.x - radius), grid.column_at(at.x + radius))
  for row in grid.row_at(at.y - radius)..=grid.row_at(at.y + radius) {
    for id in @ids[@starts[row * columns + left]..@starts[row * columns + right + 1]] {
      if (grains[id].at - at).length_squared() < radius * radius and grains[id].is_aloft {
        visit(id)
      }
    }
  }
}

// Each small grain that touches a large one now, and didn't `seconds` ago.
pub fn Crowd.hits(self, grains: [Grain], seconds: F32) -> List<Hit> {
  claim every hit in result { hit.is_contact(grains) }

  var hits = List<Hit>()
  for large, grain in grains {
    if not (grain.is_aloft and grain.is_large()) { continue }
    @each_near(grains, grain.at, touching, small => {
      other = grains[small]
      gap_before = other.at - grain.at - (other.velocity - grain.velocity) * seconds
      if not other.is_large() and gap_before.length() >= touching {
        hits.push(Hit { small, large })
      }
    })
  }

  hits
}
