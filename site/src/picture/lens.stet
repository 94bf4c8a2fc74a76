// What happens to light on its way through a camera.
import graphics { Frame, Texture }
import shading { Rgb, Vec2, black, direction, exp, log2, smoothstep, transparent }
import ./stage { Stage }

const samples = 24

// Turning by this much each time spreads samples evenly around a point.
const golden_angle: F32 = 2.4

// The halo around whatever is bright. The scene has to have mipmaps.
pub fn halo(edit frame: Frame, stage: Stage, scene: Texture) -> Texture {
  frame.render_to_texture(frame.width / 4 + 1, frame.height / 4 + 1, transparent, (edit pass) => {
    pass.camera = stage.camera
    pass.fill(pixel => halo_at(stage, scene, pixel.position_2d()))
  })
}

fn halo_at(stage: Stage, scene: Texture, at: Vec2) -> Rgb {
  var sum = black
  for k in 0..samples {
    radius = 0.3 + (F32(k) / F32(samples)).powi(2) * 6
    uv = stage.uv_of(at + direction(F32(k) * golden_angle) * radius)
    color = scene.sample(uv, mip_level: log2(radius / stage.pixel + 2)).rgb()
    sum += color * smoothstep(0, 0.8, color.r + color.b)
  }

  sum * (0.26 / F32(samples))
}

// Deepens the shadows, and lets bright colors fade gently to white.
pub fn expose(light: Rgb) -> Rgb {
  light.map(amount => (1 - exp(-max(amount, 0.00001) * 1.6)).pow(1.16))
}
