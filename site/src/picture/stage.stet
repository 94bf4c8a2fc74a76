// What every shader knows about the frame that it's drawing.
import shading { Camera2d, Rgb, Vec2, noise, rgb, smoothstep, vec2 }
import ../storm/land

pub const moonlight: Rgb = rgb(0.3, 0.42, 0.7)
pub const firelight: Rgb = rgb(1, 0.2, 0.035)
pub const flashlight: Rgb = rgb(0.52, 0.47, 1)

// `pixel` is the size of one pixel, in the world's units, and `force` is the eruption's.
// `flash` is how bright the lightning is, and `flash_at` is where.
pub data Stage { camera: Camera2d, pixel: F32, time: F32, force: F32, flash: F32, flash_at: Vec2 }

// The part of the world that a window shows, given its width over its height. A tall window gets
// more sky and more lake, so that the plume still fits across it.
pub fn camera_for(aspect: F32) -> Camera2d {
  height = max(110, 104 / aspect)
  size = vec2(height * aspect, height)
  Camera2d { top_left: vec2(-size.x / 2, -2 - (height - 110) * 0.55), size }
}

pub fn Stage.uv_of(self, at: Vec2) -> Vec2 { (at - @camera.top_left) / @camera.size }

// How much of a pixel a shape covers, if the pixel is this far outside it.
pub fn Stage.coverage(self, distance: F32) -> F32 { smoothstep(@pixel, -@pixel, distance) }

// The crater's light, as it is where no ash gets in the way.
pub fn Stage.fire_at(self, at: Vec2) -> Rgb {
  flicker = 0.7 + noise(vec2(@time * 3, 0.5)) * 0.25
  firelight * (@force * flicker) / (1 + (at - land.vent).length_squared() / 70)
}

// The lightning's light, as it is far from the bolt.
pub fn Stage.lightning_at(self, at: Vec2) -> Rgb {
  flashlight * (@flash / (1 + (at - @flash_at).length_squared() / 1400))
}
