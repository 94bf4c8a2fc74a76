// The crater, which throws out a steady stream of grains, and now and then a blast of them.
import random { Rng }
import shading { direction, exp, mix, vec2 }
import ./grain { Grain, large_size }
import ./land

const grains_a_second: F32 = 215
const share_that_are_large = 0.42

// `surge` jumps to 1 at a blast, and `draft` rises toward 1 as the fire is fanned. Both die away.
// `grains_due` carries fractions from step to step.
pub type Vent { surge: F32 = 1, draft: F32 = 0, until_blast: F32 = 15, grains_due: F32 = 0 }

pub fn Vent.new() -> Vent { Vent {} }

// How hard the volcano is erupting, where 1 is usual.
pub fn Vent.force(self) -> F32 { 0.85 + @surge * 1.6 + @draft * 0.75 }

pub fn Vent.blast(edit self) { @surge = 1 }

pub fn Vent.fan(edit self, amount: F32) { @draft = min(@draft + amount, 1) }

// Returns how many grains to throw out.
pub fn Vent.step(edit self, edit rng: Rng, seconds: F32) -> Int {
  @surge *= exp(-seconds / 1.6)
  @draft *= exp(-seconds / 2)
  @until_blast -= seconds
  if @until_blast < 0 {
    @blast()
    @until_blast = mix(11, 26, F32(rng.float()))
  }

  @grains_due += grains_a_second * @force() * seconds
  count = @grains_due.to_int_clamped(0, 1000)
  @grains_due -= F32(count)
  count
}

pub fn Vent.throw_grain(self, edit rng: Rng) -> Grain {
  (grade, vigor) = rng.float32_pair()
  (place, lean) = rng.normal32_pair()
  size = if rng.chance(share_that_are_large) {
    mix(large_size, 1, grade.pow(2.2 - @surge * 1.5))
  } else {
    grade * large_size
  }

  // Bombs fan out widely, since the air doesn't hold them in the column.
  heading = vec2(0, -1).rotate(direction(lean * (0.08 + size * 0.2)))
  Grain {
    at: land.vent + vec2(shading.tanh(place * 0.7) * land.crater_radius * 0.8, -0.2),
    velocity: heading * (mix(11, 25, vigor) * (1 + @surge * 0.55)),
    size,
    is_aloft: true,
  }
}
