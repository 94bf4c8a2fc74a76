// A plate holds a photograph on the GPU. Each pixel has the brightest light that has fallen on it,
// so bolts stay, lava bombs leave arcs, and the stars leave trails.
import browser
import graphics { Extent, Frame, Sampler, Texture }
import shading { Camera2d, Rgb, Vec2, black }
import ./stage { camera_for }

// `camera` is the part of the world that the plate shows.
pub type Plate { pub readonly texture: Texture, pub readonly camera: Camera2d }

// It shows what a window of this size shows.
pub fn Plate.new(width: Extent, height: Extent) -> Plate {
  Plate {
    texture: graphics.create_texture_by_drawing(
      width,
      height,
      black.opaque(),
      format: :rgba8,
      sampler: Sampler { repeats: false },
      (edit _) => {},
    ),
    camera: camera_for(F32(width) / F32(height)),
  }
}

pub fn Plate.has_shape_of(self, canvas: HTMLCanvasElement) -> Bool {
  @texture.width * canvas.height == @texture.height * canvas.width
}

pub fn Plate.draw_on(self, canvas: HTMLCanvasElement) {
  Frame.new(canvas).render_to_screen(
    black,
    (edit pass) => pass.fill(pixel => pixel.sample(@texture, pixel.uv).rgb()),
  )
}

// Copies its pixels out of the GPU, which makes a print.
pub fn Plate.develop(self) -> ImageData {
  packed = Uint32Array(await @texture.read())
  ImageData(Uint8ClampedArray(packed.buffer), @texture.width)
}
