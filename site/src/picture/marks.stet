// Shows how far a replayed bolt has come. It's drawn over the ash, so that no puff hides any of it.
import gpu
import graphics { RenderPass }
import shading { Quad, Rgb, Vec2, abs, black, mix, rgb, white }
import ../storm/storm { Speck }
import ../storm/strike { Progress, Strike }
import ./charge_map
import ./flash { Segment }
import ./patterns { distance_to_line }
import ./stage { Stage }

const channel_color: Rgb = rgb(0.72, 0.62, 1)

// Nothing else in the scene is green.
const ring_color: Rgb = rgb(0.3, 1, 0.4)
const ring_radius: F32 = 2.4

pub fn draw(
  edit pass: RenderPass,
  stage: Stage,
  specks: [Speck],
  strike: Strike,
  progress: Progress,
  map_strength: F32,
) {
  draw_channel(edit pass, stage, flash.channel_of(strike, progress))
  reached = Set.of(strike.grains_reached(progress).map(key_of))
  draw_dots(
    edit pass,
    stage,
    specks.filter(speck => reached.has(key_of(speck.grain.at))),
    map_strength,
  )
  draw_ring(edit pass, stage, strike.jumps[0].from)
}

fn key_of(at: Vec2) -> (u32, u32) { (at.x.bits(), at.y.bits()) }

fn draw_channel(edit pass: RenderPass, stage: Stage, segments: [Segment]) {
  pass.draw_quads(
    gpu.Buffer.of(segments),
    :alpha,
    segment => Quad.stroke(segment.from, segment.to, half_width(stage, segment) + stage.pixel),
    (pixel, segment) => {
      distance = distance_to_line(pixel.position_2d(), segment.from, segment.to)
      cover = stage.coverage(distance - half_width(stage, segment))
      channel_color.with_alpha(cover * min(0.2 + segment.weight * 3, 1))
    },
  )
}

fn half_width(stage: Stage, segment: Segment) -> F32 {
  max(segment.weight * 0.2, stage.pixel * 0.3)
}

// A white dot would hide its grain's charge, so on the map it's larger and takes that color.
fn draw_dots(edit pass: RenderPass, stage: Stage, specks: [Speck], map_strength: F32) {
  radius = max(0.24, stage.pixel * 1.1) * mix(1, 1.5, map_strength)
  pass.draw_quads(
    gpu.Buffer.of(specks),
    :alpha,
    speck => Quad.square(speck.grain.at, radius + stage.pixel),
    (pixel, speck) => white.mix(charge_map.color_of(speck) + 0.04, map_strength)
      .with_alpha(stage.coverage((pixel.position_2d() - speck.grain.at).length() - radius)),
  )
}

// It has a dark edge, so that it shows against the crater's glare too.
fn draw_ring(edit pass: RenderPass, stage: Stage, at: Vec2) {
  line = max(0.18, stage.pixel * 1.2)
  pass.draw_quads(
    gpu.Buffer.of([at]),
    :alpha,
    center => Quad.square(center, ring_radius + line * 2 + stage.pixel),
    (pixel, center) => {
      distance = abs((pixel.position_2d() - center).length() - ring_radius)
      color = black.mix(ring_color, stage.coverage(distance - line))
      color.with_alpha(stage.coverage(distance - line * 2))
    },
  )
}
