// The night sky. The moon is out of sight, above and to the left.
import shading { Rgb, Vec2, direction, exp, fract, rgb, smoothstep, vec2 }
import ../storm/land
import ./patterns { random_in_square, rough_noise }
import ./stage { Stage }

// The stars wheel round this point, by this many radians a second.
const pole: Vec2 = vec2(-58, 24)
const turning: F32 = 0.0022

const star_spacing: F32 = 2.3

pub fn color_at(stage: Stage, at: Vec2) -> Rgb {
  altitude = max(land.shore_y - at.y, 0)
  air = rgb(0.002, 0.004, 0.014)
    + rgb(0.008, 0.024, 0.062) * exp(-altitude / 34)
    + rgb(0.022, 0.04, 0.045) * exp(-altitude / 11)
  overhead = (at - pole).rotate(direction(stage.time * turning))
  heavens = (star(stage, overhead) + milky_way(overhead)) * smoothstep(4, 45, altitude)
  air + heavens + stage.fire_at(at) * 0.1 + stage.lightning_at(at) * 0.05
}

// Each square of the sky has one star, and most are faint.
fn star(stage: Stage, overhead: Vec2) -> Rgb {
  at = overhead / star_spacing
  center = vec2(random_in_square(at, 0), random_in_square(at, 1)) * 0.7 + 0.15
  distance = (at.map(fract) - center).length() * star_spacing / max(stage.pixel * 0.8, 0.08)
  brightness = random_in_square(at, 2)
  tint = rgb(0.6, 0.75, 1).mix(rgb(1, 0.75, 0.5), random_in_square(at, 3).powi(3))
  tint * ((brightness.powi(40) * 0.9 + brightness.powi(5) * 0.06) * exp(-distance * distance))
}

fn milky_way(overhead: Vec2) -> Rgb {
  across = (overhead.dot(vec2(0.85, 0.52)) - 6) / 17
  rgb(0.03, 0.032, 0.055) * (exp(-across * across) * rough_noise(overhead * 0.11).powi(3))
}
