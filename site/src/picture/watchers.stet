// Two storm lovers on an islet, with their tent and the camera that takes the photographs.
import gpu
import graphics { RenderPass }
import shading { Quad, Rgba, Vec2, abs, exp, noise, rgb, smoothstep, vec2 }
import ./patterns { distance_to_line, rough_noise }
import ./stage { Stage }

// The middle of the islet's waterline. The shapes below are measured from here.
const camp: Vec2 = vec2(-28, 101.5)

pub fn draw(edit pass: RenderPass, stage: Stage) {
  pass.draw_quads(
    gpu.Buffer.of([camp]),
    :alpha,
    center => Quad.rectangle(center, vec2(28, 16), 0),
    (pixel, center) => {
      at = pixel.position_2d() - center
      depth = max(at.y, 0)
      ripple = (noise(vec2(at.x * 0.4, at.y * 4 - stage.time)) - 0.5) * depth * 0.5
      color = color_at(stage, vec2(at.x + ripple, -abs(at.y)))
      color.rgb().with_alpha(color.a * exp(-depth * 0.35))
    },
  )
}

fn color_at(stage: Stage, at: Vec2) -> Rgba {
  rock_top = (at.x / 12).powi(2) * 1.6 - 1 - rough_noise(vec2(at.x * 0.5, 6.5)) * 0.9
  figures = min(
    min(standing(at - vec2(2, -1.2)), sitting(at - vec2(-1.4, -1.3))),
    tripod(at - vec2(5.6, -0.9)),
  )
  silhouette = stage.coverage(min(rock_top - at.y, figures))

  in_tent = at - vec2(-6, -1)
  tent = stage.coverage((abs(in_tent.x).pow(1.5) * 0.62 - 3 - in_tent.y) * 0.6)
  door = stage.coverage(abs(in_tent.x - 0.4) - (in_tent.y + 2.2) * 0.36)
  lantern = exp(-in_tent.length() * 0.7)
  canvas = rgb(0.9, 0.36, 0.04).mix(rgb(1.5, 0.95, 0.35), door) * lantern
  ground = rgb(0.0005, 0.001, 0.002)
    + rgb(0.09, 0.035, 0.005) * (lantern * smoothstep(0.7, 0, at.y - rock_top))

  // The camera's red lamp shows that its shutter is open.
  lamp = rgb(1, 0.02, 0.01) * stage.coverage((at - vec2(5.35, -4.2)).length() - 0.08)
  (ground.mix(canvas, tent * (1 - silhouette)) + lamp).with_alpha(max(silhouette, tent))
}

// Each of these gives the distance to a shape that stands at (0, 0).

fn standing(at: Vec2) -> F32 {
  legs = limb(vec2(abs(at.x), at.y), vec2(0.38, 0), vec2(0.2, -2.1), 0.21)
  coat = limb(at, vec2(0, -2.3), vec2(0, -3.3), 0.5)
  head = (at - vec2(0.05, -4.25)).length() - 0.36
  pointing_arm = limb(at, vec2(0.3, -3.45), vec2(1.7, -4.6), 0.14)
  min(min(legs, coat), min(head, pointing_arm))
}

fn sitting(at: Vec2) -> F32 {
  legs = limb(vec2(abs(at.x - 0.9), at.y), vec2(0, -1), vec2(0.7, -0.1), 0.22)
  coat = limb(at, vec2(0, -0.4), vec2(-0.2, -1.45), 0.48)
  head = (at - vec2(-0.25, -2.35)).length() - 0.36
  arm = limb(at, vec2(-0.4, -1.5), vec2(-1.05, -0.1), 0.14)
  min(min(legs, coat), min(head, arm))
}

fn tripod(at: Vec2) -> F32 {
  legs = min(
    limb(vec2(abs(at.x), at.y), vec2(1, 0), vec2(0, -3), 0.06),
    limb(at, vec2(0.1, 0), vec2(0, -3), 0.05),
  )
  body = max(abs(at.x + 0.05) - 0.4, abs(at.y + 3.3) - 0.32)
  min(legs, min(body, limb(at, vec2(0.2, -3.35), vec2(0.75, -3.65), 0.2)))
}

fn limb(at: Vec2, from: Vec2, to: Vec2, radius: F32) -> F32 {
  distance_to_line(at, from, to) - radius
}
