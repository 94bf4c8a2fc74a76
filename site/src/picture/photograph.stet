// A long exposure. Each pixel keeps the brightest light that has fallen on it, so bolts stay, lava
// bombs leave arcs, and the stars leave trails.
import browser
import graphics { Extent, Frame, Sampler, Texture }
import shading { Camera2d, Rgb, Vec2, black }
import ./stage { camera_for }

// `camera` is the part of the world that the plate shows.
pub type Photograph { pub readonly plate: Texture, pub readonly camera: Camera2d }

// It shows what a window of this size shows.
pub fn Photograph.new(width: Extent, height: Extent) -> Photograph {
  Photograph {
    plate: graphics.create_texture_by_drawing(
      width,
      height,
      black.opaque(),
      format: :rgba8,
      sampler: Sampler { repeats: false },
      (edit _) => {},
    ),
    camera: camera_for(F32(width) / F32(height)),
  }
}

pub fn Photograph.has_shape_of(self, canvas: HTMLCanvasElement) -> Bool {
  @plate.width * canvas.height == @plate.height * canvas.width
}

pub fn Photograph.print(self, canvas: HTMLCanvasElement) {
  Frame.new(canvas).render_to_screen(
    black,
    (edit pass) => pass.fill(pixel => pixel.sample(@plate, pixel.uv).rgb()),
  )
}

// Copies the picture out of the GPU.
pub fn Photograph.develop(self) -> ImageData {
  packed = Uint32Array(await @plate.read())
  ImageData(Uint8ClampedArray(packed.buffer), @plate.width)
}
