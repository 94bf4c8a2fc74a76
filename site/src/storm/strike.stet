// A strike is where a bolt went. A `Bolt` names grains, which fly on, but its `Strike` has places,
// which stay put.
import shading { Vec2, vec2 }
import ./bolt { Bolt }
import ./grain { Grain }
import ./land

// `distance` is how far the leader had come when it made the jump, and `load` is the number of
// grains whose charge flows through it.
pub data Jump { from: Vec2, to: Vec2, distance: F32, load: Int }

// The first jump has no length, and marks where the bolt began.
pub data Strike { jumps: List<Jump>, is_earthed: Bool }

// How far a bolt has come, in hundredths of its longest path.
pub type Progress = Int where 0 <= it <= 100

// Whether these are the bolt's own branches. They begin at its first grain, reach each of the
// others from the grain that it jumped from, and go nowhere else, except straight down to the
// ground if it did.
pub spec fn Strike.traces(self, bolt: Bolt, grains: [Grain]) -> Bool {
  require every id in bolt.grains { id < grains.size }

  (count, origin) = (bolt.grains.size, grains[bolt.grains[0]].at)
  @is_earthed == (bolt.earthed_at is not none)
    and @jumps.size == (if @is_earthed { count + 1 } else { count })
    and @jumps[0].joins(origin, origin)
    and every k in 1..count {
      @jumps[k].joins(grains[bolt.grains[bolt.parents[k]]].at, grains[bolt.grains[k]].at)
    }
    and if bolt.earthed_at is some(k) {
      last = grains[bolt.grains[k]].at
      @jumps[count].joins(last, vec2(last.x, land.surface_y(last.x)))
    }
}

pub spec fn Strike.reaches(self, at: Vec2) -> Bool {
  any jump in @jumps { identical(jump.to, at) }
}

pub spec fn Jump.joins(self, from: Vec2, to: Vec2) -> Bool {
  identical(@from, from) and identical(@to, to)
}

pub fn Strike.new(bolt: Bolt, grains: [Grain]) -> Strike {
  proved require every id in bolt.grains { id < grains.size }
  claim result.traces(bolt, grains)

  origin = grains[bolt.grains[0]].at
  var jumps: List<Jump> = [Jump { from: origin, to: origin, distance: 0, load: 1 }]
  for k in 1..bolt.grains.size {
    jumps.push(jumps[bolt.parents[k]].on_to(grains[bolt.grains[k]].at, 1))
  }

  // The ground weighs as much as all the grains together, since they all drain into it.
  if bolt.earthed_at is some(k) {
    x = jumps[k].to.x
    jumps.push(jumps[k].on_to(vec2(x, land.surface_y(x)), bolt.grains.size))
    jumps[k].load += bolt.grains.size
  }

  for k in reverse 1..bolt.grains.size { jumps[bolt.parents[k]].load += jumps[k].load }
  Strike { jumps, is_earthed: bolt.earthed_at is not none }
}

pub fn Strike.grain_count(self) -> Int {
  if @is_earthed { @jumps.size - 1 } else { @jumps.size }
}

pub fn Strike.longest_path(self) -> F32 {
  @jumps.map(jump => jump.distance_after()).max() else panic("a strike has a jump")
}

// How far along its paths the bolt has come. In an F64, 100 gives exactly the longest.
pub fn Strike.reach(self, progress: Progress) -> F64 { F64(@longest_path()) * F64(progress) / 100 }

pub fn Strike.grains_reached(self, progress: Progress) -> List<Vec2> {
  reach = @reach(progress)
  @jumps[..@grain_count()].filter(jump => jump.is_within(reach)).map(jump => jump.to)
}

pub fn Jump.length(self) -> F32 { (@to - @from).length() }

pub fn Jump.is_within(self, reach: F64) -> Bool { F64(@distance_after()) <= reach }

fn Jump.distance_after(self) -> F32 { @distance + @length() }

fn Jump.on_to(self, to: Vec2, load: Int) -> Jump {
  Jump { from: @to, to, distance: @distance_after(), load }
}
