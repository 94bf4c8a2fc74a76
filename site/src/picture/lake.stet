// The lake in the foreground, which mirrors all that's above the shore.
import graphics { Texture }
import shading { Rgb, Vec2, black, mix, noise, rgb, smoothstep, vec2 }
import ../storm/land
import ./stage { Stage }

// The reflection is squeezed by this much, so that the plume fits in it.
const squeeze: F32 = 3.2
const samples = 5

pub fn color_at(stage: Stage, scene: Texture, at: Vec2) -> Rgb {
  nearness = max(at.y - land.shore_y, 0)

  // The ripples are laid out in perspective, so they grow toward the viewer.
  water = vec2(at.x * 4, 420) / (nearness + 9)
  ripple = vec2(
    noise(water * vec2(1, 1.7) + stage.time * 0.5),
    noise(water * vec2(0.6, 2.9) - stage.time * 0.4),
  ) - 0.5
  height = nearness * mix(1.2, squeeze, smoothstep(0, 16, nearness))
  mirrored = vec2(at.x, land.shore_y - height) + ripple * vec2(0.2, 0.4) * (nearness + 0.6)

  var sum = black
  for k in 0..samples {
    smear = vec2(0, (F32(k) - 2) * nearness * 0.035 - 0.2)
    sum += scene.sample(stage.uv_of(mirrored + smear)).rgb()
  }

  // The reflection fades before it would need sky from above the window.
  reflection = sum * rgb(0.55, 0.62, 0.7) * (smoothstep(34, 8, nearness) / F32(samples))
  mist = rgb(0.006, 0.013, 0.024) * smoothstep(20, 4, nearness) * smoothstep(0, 5, nearness)
  reflection + (mist + rgb(0.002, 0.005, 0.01)) * (1 + ripple.y)
}
