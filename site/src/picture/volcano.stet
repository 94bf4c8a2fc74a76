// The volcano, with the ranges behind it and the wooded shore at its foot.
import shading { Rgb, Rgba, Vec2, abs, exp, fract, noise, rgb, saturate, smoothstep, step, vec2 }
import ../storm/land
import ./patterns { random_in_square, rough_noise }
import ./stage { Stage, firelight, moonlight }

const mist: Rgb = rgb(0.016, 0.032, 0.058)

// Draws two ranges of mountains over the sky.
pub fn behind_ranges(stage: Stage, sky: Rgb, at: Vec2) -> Rgb {
  far_top = land.shore_y - 3 - rough_noise(vec2(at.x * 0.04, 3.3)) * 17
  near_top = land.shore_y - 1 - rough_noise(vec2(at.x * 0.05, 8.1)) * 12
  haze = 0.7 + 0.5 * smoothstep(75, land.shore_y, at.y)
  sky
    .mix(mist * haze, stage.coverage(far_top - at.y))
    .mix(mist * (haze * 0.62), stage.coverage(near_top - at.y))
}

pub fn color_at(stage: Stage, at: Vec2) -> Rgba {
  crags = (rough_noise(vec2(at.x * 0.35, 1.5)) - 0.6) * 1.3
  cover = stage.coverage(land.surface_y(at.x) + crags - at.y)
  if cover <= 0 { return shading.transparent }

  slopes = rock(stage, at) + lava(stage, at)
  drifting = noise(vec2(at.x * 0.05 - stage.time * 0.03, at.y * 0.4))
  misty = slopes.mix(mist, smoothstep(79, 92, at.y) * (0.35 + drifting * 0.65))
  (misty.mix(rgb(0.001, 0.002, 0.004), pines(stage, at)) + village(stage, at)).with_alpha(cover)
}

// This is the same all along any line that wanders down from the summit, as a gully does.
fn bearing(at: Vec2) -> F32 {
  (at.x / (at.y - land.vent.y + 5)).atan2(1.6) * 2 + (rough_noise(at * 0.22) - 0.5) * 0.24
}

fn rock(stage: Stage, at: Vec2) -> Rgb {
  gullies = vec2(bearing(at) * 5, at.y * 0.07)
  relief = rough_noise(gullies)

  // This is positive where the rock faces right, and negative where it faces left.
  facing = (relief - rough_noise(gullies + vec2(0.12, 0))) * 5 + gullies.x * 0.06
  light = moonlight * (0.12 + saturate(0.3 - facing) * 0.55) + stage.fire_at(at) * (relief * 1.6)
  toward_flash = (stage.flash_at - at).normalize_or_zero()
  flash = stage.lightning_at(at) * (saturate(0.35 + facing * toward_flash.x * 2) * 4)
  (light + flash) * (0.025 + relief * 0.04)
}

// Streams of lava creep down some of the gullies, and cool as they go.
fn lava(stage: Stage, at: Vec2) -> Rgb {
  (around, descent) = (bearing(at), max(at.y - land.vent.y, 0))
  off_course = abs(noise(vec2(around * 3.4 + 7.3, descent * 0.1)) - 0.5) * (descent + 4)
  heat = smoothstep(3 + noise(vec2(around * 1.7, 4.5)) * 24, 0, descent)
    * smoothstep(1.3, 0.7, abs(around))
  crust = noise(vec2(around * 22, descent * 1.1 - stage.time * 0.5))
  stream = exp(-off_course * off_course * 7) * (0.3 + crust * crust * 3.5) + exp(-off_course) * 0.09
  firelight * (stream * heat * heat)
}

// Three rows of trees overlap, so that they don't look planted.
fn pines(stage: Stage, at: Vec2) -> F32 {
  var height: F32 = 0
  for row in 0..3 {
    along = at.x * (0.9 + F32(row) * 0.23)
    height =
      max(height, random_in_square(vec2(along, F32(row)), 0) * 1.5 - abs(fract(along) - 0.5) * 3)
  }

  thickness = noise(vec2(at.x * 0.07, 2.5))
  stage.coverage(land.shore_y - 0.5 - (height + 0.9) * (0.3 + thickness) - at.y)
}

fn village(stage: Stage, at: Vec2) -> Rgb {
  plot = vec2(at.x * 0.8, 0)
  is_lit = step(random_in_square(plot, 1) + 0.01, smoothstep(14, 0, abs(at.x - 36)) * 0.8)
  window = vec2((fract(plot.x) - 0.5) / 0.8, at.y - land.shore_y + 0.35 + random_in_square(plot, 2))
  rgb(1.4, 0.7, 0.2) * (is_lit * stage.coverage(window.length() - 0.08))
}
