// Streaks of warm air that race along the updraft while it's held, to show where it's going.
import gpu
import graphics { RenderPass }
import math { pi }
import shading { Quad, Vec2, fract, mix, random, rgb, sin, smoothstep }
import ../storm/updraft { Updraft }
import ./stage { Stage }

data Wisp { from: Vec2, to: Vec2, brightness: F32 }

pub fn draw(edit pass: RenderPass, stage: Stage, updraft: Updraft) {
  pass.draw_quads(
    gpu.Buffer.of(List.filled_by(70, k => wisp_along(updraft, stage.time, k))),
    :add,
    wisp => Quad.stroke(wisp.from, wisp.to, max(0.14, stage.pixel)),
    (pixel, wisp) => rgb(1, 0.5, 0.22)
      .with_alpha(wisp.brightness * pixel.uv.x * smoothstep(0.5, 0, (pixel.uv.y - 0.5).abs())),
  )
}

fn wisp_along(updraft: Updraft, time: F32, k: Int) -> Wisp {
  along = fract(random(k) + time * mix(0.4, 0.7, random(k + 100))) * 0.95
  Wisp {
    from: twist(updraft, along, k),
    to: twist(updraft, along + 0.05, k),
    brightness: updraft.grip * along * smoothstep(0.95, 0.85, along) * 0.7,
  }
}

// The wisps wind round the column, and meet at the hand.
fn twist(updraft: Updraft, along: F32, k: Int) -> Vec2 {
  sideways =
    (updraft.place(along + 0.01) - updraft.place(along)).normalize_or_zero().perpendicular()
  updraft.place(along) + sideways * (sin(along * 5 + F32(k)) * sin(along * pi) * 6)
}
