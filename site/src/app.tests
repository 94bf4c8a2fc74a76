import shading { Vec2, vec2 }
import test_tabs { BrowserTab, TestColor, css, open_blank_tab, open_tab, wait }
import ./picture/stage

with test_tabs

const width = 480
const height = 300

fn open_world() -> BrowserTab {
  tab = open_blank_tab()
  tab.add_gpu()
  tab.resize(width, height)
  tab.visit("/")
  wait(50ms)
  tab
}

// Where a place in the world is in the window.
fn pixel_of(at: Vec2) -> (F64, F64) {
  camera = stage.camera_for(F32(width) / F32(height))
  uv = (at - camera.top_left) / camera.size
  (F64(uv.x) * F64(width), F64(uv.y) * F64(height))
}

fn color_at(tab: BrowserTab, at: Vec2) -> TestColor {
  (x, y) = pixel_of(at)
  tab.color_at(css("#world"), x, y)
}

fn colors_along(tab: BrowserTab, from: Vec2, to: Vec2, count: Size) -> List<TestColor> {
  List.filled_by(count, k => color_at(tab, from.mix(to, F32(k) / F32(count))))
}

fn is_fiery(color: TestColor) -> Bool { color.r > 150 and color.r > color.b + 60 }

test "without a GPU, the page says what it needs" {
  tab = open_tab("/")
  expect tab.is_visible("This page needs a browser with WebGPU.")
}

test "a dark volcano with streams of lava stands against the sky, and the lake mirrors it" {
  tab = open_world()
  (sky, slope) = (color_at(tab, vec2(-40, 72)), color_at(tab, vec2(14, 79)))
  expect sky.b > sky.r + 20 and slope.b < sky.b - 20
  expect colors_along(tab, vec2(-6, 70), vec2(6, 70), 30).any(is_fiery)

  (mirrored_fire, open_water) = (color_at(tab, vec2(0, 99.5)), color_at(tab, vec2(-70, 97)))
  expect mirrored_fire.r > mirrored_fire.b and open_water.b > open_water.r + 15
}

test "the plume hides the sky, and glows from below" {
  tab = open_world()
  (cloud, sky) = (color_at(tab, vec2(0, 24)), color_at(tab, vec2(75, 24)))
  expect sky.b > sky.r + 20 and cloud.b < cloud.r + 20
  expect is_fiery(color_at(tab, vec2(0, 64)))
}
