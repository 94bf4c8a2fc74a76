// Patterns that several shaders use.
import shading { Vec2, floor, noise, random, saturate, vec2 }

// Noise from 0 to 1, with detail at four scales.
pub fn rough_noise(at: Vec2) -> F32 {
  turned = at.rotate(vec2(0.8, 0.6))
  noise(at) * 0.52
    + noise(turned * 2.1) * 0.26
    + noise(at * 4.3) * 0.14
    + noise(turned * 8.9) * 0.08
}

// A random number from 0 to 1 for the unit square that a point is in. Each `salt` gives another.
pub fn random_in_square(at: Vec2, salt: u32) -> F32 {
  column = u32.wrap(floor(at.x + 4096).to_int_clamped(0, 8191))
  row = u32.wrap(floor(at.y + 4096).to_int_clamped(0, 8191))
  random((row *% 8192 +% column) *% 8 +% salt)
}

pub fn distance_to_line(at: Vec2, from: Vec2, to: Vec2) -> F32 {
  along = saturate((at - from).dot(to - from) / max((to - from).length_squared(), 0.000001))
  (at - from.mix(to, along)).length()
}
