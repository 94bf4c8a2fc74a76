// Thunder, worked out from a bolt's own shape. Each jump makes one pop, which arrives after the
// time that sound takes to come from there. So the nearest part cracks, and the far branches roll
// on.
import math { tau }
import random
import shading { exp, mix, sin, tanh, vec2 }
import ./storm/strike { Strike }

pub const samples_a_second = 8000

const listener = vec2(-28, 100)

// This is in the world's units a second.
const speed_of_sound: F32 = 55

// Each pop comes back from the mountains this many times, over this many seconds.
const echoes = 7
const echo_time: F32 = 2.6

pub fn samples(strike: Strike) -> List<F32> {
  var rng = random.new(strike.jumps.size), pressure = List<F32>()
  for jump in strike.jumps.filter(jump => jump.load > 1) {
    distance = (jump.to - listener).length()
    loudness = F32(jump.load).sqrt() * 0.7 / (distance + 10)
    for echo in 0..=echoes {
      (spread, pitch) = rng.float32_pair()
      delay = if echo == 0 { 0 } else { spread * spread * echo_time }

      // The air soaks up high notes, so a pop that has come far is a long, low one.
      length = (distance * 0.00012 + delay * 0.007) * mix(0.15, 1.6, pitch)
      add_pop(
        edit pressure,
        distance / speed_of_sound + delay,
        length,
        loudness * exp(-delay * 1.1),
      )
    }
  }

  pressure.map(tanh)
}

// `start` and `length` are in seconds.
fn add_pop(edit pressure: List<F32>, start: F32, length: F32, loudness: F32) {
  first = (start * samples_a_second).to_int_clamped(0, 10 * samples_a_second)
  count = (length * samples_a_second).to_int_clamped(4, samples_a_second)
  pressure.grow_by(max(first + count - pressure.size, 0), 0)
  for k in 0..count {
    pressure[first + k] += sin(F32(k) / F32(count) * tau) * loudness
  }
}
