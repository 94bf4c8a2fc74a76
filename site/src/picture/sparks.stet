// Large grains leave the vent red hot, and cool as they fly.
import gpu
import graphics { RenderPass }
import shading { Quad, Rgb, Vec2, exp, mix, rgb, smoothstep }
import ../storm/grain { Grain, large_size }
import ../storm/storm { Speck }
import ./patterns { distance_to_line }
import ./stage { Stage }

// Each grain is drawn as a streak, as far as it flies in this many seconds.
const blur_seconds: F32 = 0.05

fn tail(grain: Grain) -> Vec2 { grain.at - grain.velocity * min(grain.age, blur_seconds) }

fn radius(stage: Stage, grain: Grain) -> F32 {
  max(0.1 + grain.size.powi(6) * 0.16, stage.pixel * 1.2)
}

pub fn draw(edit pass: RenderPass, stage: Stage, specks: gpu.Buffer<Speck>) {
  pass.draw_quads(
    specks,
    :add,
    speck => Quad.stroke(tail(speck.grain), speck.grain.at, radius(stage, speck.grain)),
    (pixel, speck) => {
      distance = distance_to_line(pixel.position_2d(), tail(speck.grain), speck.grain.at)
      heat_glow(speck.grain).with_alpha(smoothstep(radius(stage, speck.grain), 0, distance))
    },
  )
}

// The larger a grain is, the longer it stays hot.
fn heat_glow(grain: Grain) -> Rgb {
  heat = exp(-grain.age / mix(0.2, 3.6, smoothstep(large_size, 1, grain.size).powi(3)))
  rgb(heat.powi(2) * 5, heat.powi(3) * 1.7, heat.powi(5) * 0.4)
}
