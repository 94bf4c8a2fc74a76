// The color of a place in the world: in the window, on a photograph or in a saved file. These are
// for a window of `width` by `height`.
import shading { Vec2, vec2 }
import test_tabs { BrowserTab, TestColor, css }
import ../../picture/stage
import ./world { height, width }

pub const corner_canvas = ".corner canvas"
pub const album_canvas = ".album canvas"

// Where a place in the world is in the window.
pub fn pixel_of(at: Vec2) -> (F64, F64) {
  camera = stage.camera_for(F32(width) / F32(height))
  uv = (at - camera.top_left) / camera.size
  (F64(uv.x) * F64(width), F64(uv.y) * F64(height))
}

pub fn places_all_over() -> List<Vec2> {
  List.filled_by(49, k => vec2(F32(k % 7) * 27.1 - 80, F32(k / 7) * 17.1 + 1))
}

pub fn color_at(tab: BrowserTab, at: Vec2) -> TestColor {
  (x, y) = pixel_of(at)
  tab.color_at(css("#world"), x, y)
}

pub fn colors_at(tab: BrowserTab, places: [Vec2]) -> List<TestColor> {
  places.map(at => color_at(tab, at))
}

pub fn colors_along(tab: BrowserTab, from: Vec2, to: Vec2, count: Size) -> List<TestColor> {
  List.filled_by(count, k => color_at(tab, from.mix(to, F32(k) / F32(count))))
}

fn color_on_photograph(tab: BrowserTab, canvas: Str, at: Vec2) -> TestColor {
  ((x, y), box) = (pixel_of(at), tab.bounding_box(css(canvas)))
  tab.color_at(css(canvas), x * box.width / F64(width), y * box.height / F64(height))
}

pub fn color_in_corner(tab: BrowserTab, at: Vec2) -> TestColor {
  color_on_photograph(tab, corner_canvas, at)
}

pub fn color_in_album(tab: BrowserTab, at: Vec2) -> TestColor {
  color_on_photograph(tab, album_canvas, at)
}

pub fn colors_in_album(tab: BrowserTab, places: [Vec2]) -> List<TestColor> {
  places.map(at => color_in_album(tab, at))
}

// `pixels` are those of a saved file that's `across` pixels wide.
pub fn color_of_pixel(pixels: [u8], across: Int, x: Int, y: Int) -> TestColor {
  start = (y * across + x) * 4
  TestColor { r: pixels[start], g: pixels[start + 1], b: pixels[start + 2], a: pixels[start + 3] }
}

pub fn color_in_file(pixels: [u8], at: Vec2) -> TestColor {
  (x, y) = pixel_of(at)
  color_of_pixel(pixels, width, x.to_int_clamped(0, width), y.to_int_clamped(0, height))
}

pub fn is_fiery(color: TestColor) -> Bool { color.r > 150 and color.r > color.b + 60 }

pub fn is_white(color: TestColor) -> Bool { color.r > 215 and color.g > 215 and color.b > 235 }

// On a photograph, a bolt's channel is far brighter than the cloud that it lights.
pub fn is_channel(color: TestColor) -> Bool { color.g > 190 and color.b > 230 }
