// The whole simulation. It knows nothing about drawing, and runs as Wasm in the page.
import random { Rng }
import shading { sin, vec2 }
import ./charges { Charges, grain_count }
import ./crowd { Crowd }
import ./grain { Grain }
import ./updraft { Updraft }
import ./vent { Vent }
import ./wind { Wind }

pub const step_seconds: F32 = 1.0 / 60.0

// A grain has the same position in `grains` as its charge has in `charges`.
pub unique type Storm {
  grains: List<Grain>,
  charges: Charges,
  wind: Wind,
  vent: Vent,
  updraft: Updraft,
  rng: Rng,
  steps: Int = 0,
} where grains.size == grain_count

// What the page needs in order to draw the storm.
pub data Snapshot { grains: List<Grain>, time: F32, force: F32 }

export fn Storm.new(seed: u32) -> Storm {
  Storm {
    grains: List.filled(grain_count, Grain {}),
    charges: Charges(),
    wind: Wind(),
    vent: Vent(),
    updraft: Updraft(),
    rng: random.new(seed),
  }
}

export fn Storm.snapshot(self) -> Snapshot {
  Snapshot { grains: @grains.filter(grain => grain.is_aloft), time: @time(), force: @vent.force() }
}

export fn Storm.step(edit self) {
  @steps += 1
  @erupt()
  @move_air()
  @move_grains()
  crowd = Crowd(@grains)
  for hit in crowd.hits(@grains, step_seconds) { @charges.rub(hit.small, hit.large) }
}

fn Storm.time(self) -> F32 { F32(@steps) * step_seconds }

// The vent runs dry for a moment if every grain is already aloft.
fn Storm.erupt(edit self) {
  for _ in 0..@vent.step(edit @rng, step_seconds) {
    id = @grains.find_where(grain => not grain.is_aloft) else return
    @grains[id] = @vent.throw_grain(edit @rng)
  }
}

fn Storm.move_air(edit self) {
  time = @time()
  @updraft.sway(time, step_seconds)
  @updraft.blow(edit @wind, @vent.force(), step_seconds)

  // Gusts come where the ash is thickest, and keep it churning.
  grain = @grains[@rng.below(grain_count)]
  if grain.is_aloft and grain.age > 0.5 {
    (across, down) = @rng.normal32_pair()
    gust = @wind.at(grain.at) + vec2(across, down) * 16
    @wind.push(grain.at, 8, gust, 0.2)
  }

  @wind.step(step_seconds, sin(time * 0.037) * 1.8)
}

fn Storm.move_grains(edit self) {
  for id, edit grain in @grains {
    if not grain.is_aloft { continue }
    grain.fly(@wind.at(grain.at) + grain.local_air(), step_seconds)
    if grain.has_landed() {
      grain.is_aloft = false
      @charges.earth(id)
    }
  }
}
