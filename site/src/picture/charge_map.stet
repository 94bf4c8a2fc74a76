// Shows what the eye can't see: each grain's charge, and the field that they make.
import gpu
import graphics { RenderPass }
import shading { Quad, Rgb, Vec2, abs, fract, mix, rgb, saturate, sin, smoothstep, vec2 }
import ../storm/bolt { breakdown }
import ../storm/grid
import ../storm/land
import ../storm/storm { Speck }
import ./stage { Stage }

// Positive charge is drawn in amber, and negative in blue.
fn charge_color(charge: F32) -> Rgb {
  if charge > 0 { rgb(1, 0.38, 0.1) } else { rgb(0.1, 0.45, 1) }
}

pub fn color_of(speck: Speck) -> Rgb {
  charge_color(speck.charge) * saturate(abs(speck.charge) / 110) + 0.02
}

// `strength` fades the map in, from 0 to 1. Even without it, charged grains twinkle a little.
pub fn draw_grains(edit pass: RenderPass, stage: Stage, specks: gpu.Buffer<Speck>, strength: F32) {
  pass.draw_quads(
    specks,
    :add,
    speck => Quad.square(
      speck.grain.at,
      max(0.2 + speck.grain.size * 0.3 * strength, stage.pixel * 1.5),
    ),
    (pixel, speck) => {
      twinkle = saturate(sin(speck.grain.age * 2.6 + speck.grain.phase())).powi(10)
      color_of(speck).with_alpha(
        smoothstep(0.5, 0.15, (pixel.uv - 0.5).length()) * mix(0.04 + twinkle * 0.5, 1, strength)
      )
    },
  )
}

pub fn draw_field(edit pass: RenderPass, stage: Stage, potential: grid.Grid, strength: F32) {
  if strength == 0 { return }

  var levels = graphics.Grid.filled(grid.columns, grid.rows, F32(0))
  levels.cells = gpu.Buffer.of(potential.cells)
  pass.fill_with_alpha(
    :add,
    pixel => field_color(stage, levels, pixel.position_2d()).with_alpha(strength),
  )
}

// The contours of the potential crowd together where the field is strong, and the air between them
// glows as it nears breakdown.
fn field_color(stage: Stage, levels: graphics.Grid<F32>, at: Vec2) -> Rgb {
  (level, field) = level_and_field(levels, at)
  spacing: F32 = 170
  from_contour = abs(fract(level / spacing) - 0.5) * spacing / max(field, 0.01)
  contour = smoothstep(stage.pixel * 1.3, 0, from_contour) * (0.06 + field / breakdown * 0.3)
  stress = rgb(0.5, 0.3, 0.9) * (smoothstep(0.55, 1.05, field / breakdown).powi(2) * 0.7)
  is_in_sky = stage.coverage(at.y - land.surface_y(at.x)) * smoothstep(-2, 6, at.y)
    * smoothstep(120, 105, abs(at.x))
  (charge_color(level) * (contour + abs(level) * 0.00001) + stress) * is_in_sky
}

// These are averaged over a few cells, which smooths the contours.
fn level_and_field(levels: graphics.Grid<F32>, at: Vec2) -> (F32, F32) {
  (left, right) = (level_at(levels, at - vec2(1.6, 0)), level_at(levels, at + vec2(1.6, 0)))
  (above, below) = (level_at(levels, at - vec2(0, 1.6)), level_at(levels, at + vec2(0, 1.6)))
  ((left + right + above + below) / 4, vec2(right - left, below - above).length() / 3.2)
}

fn level_at(levels: graphics.Grid<F32>, at: Vec2) -> F32 {
  levels.sample((at - grid.top_left) / grid.extent, shading.mix)
}
