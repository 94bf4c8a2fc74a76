// Opening the page, letting time pass on it, and reading what it says.
//
// A test whose title ends in a seed, as in "(seed 3)", counts on when that seed's bolts come, or on
// their figures. Left alone, seed 3 has its first five at 1.43, 2.13, 3.18, 5.47 and 9.63 seconds.
import test_tabs { BrowserTab, becomes_true, css, open_blank_tab, wait }

pub const width = 480
pub const height = 300
pub const frame_time = 50ms

// A window that's quick to draw, for tests that don't look for anything in the scene.
pub const small_window = (160, 100)

pub const interrupted =
  "The graphics were interrupted. The eruption will start again when they're back."

// Drawing in software is slow, so most tests draw only the first three frames, which give No. 1
// some light, and then any that they ask for.
pub type Drawing = all_frames | first_frames | no_frames

// The page, `at` this long after it opened.
pub fn open_world(
  seed: Int = 1,
  size: (Int, Int) = (width, height),
  at: Duration = frame_time * 3,
  draws: Drawing = :first_frames,
  has_touch_screen: Bool = false,
  frame_rate: Int = 20,
) -> BrowserTab {
  tab = open_blank_tab()
  tab.add_gpu()
  if has_touch_screen { tab.add_touch_screen() }
  tab.resize(size.0, size.1)
  tab.set_frame_rate(frame_rate)
  tab.set_gpu_drawing(draws is not :no_frames)
  tab.visit("/?seed={seed}")
  wait(frame_time * 3)
  tab.set_gpu_drawing(draws is :all_frames)
  wait(at - frame_time * 3)
  tab
}

pub fn draw_frame(tab: BrowserTab) {
  tab.set_gpu_drawing(true)
  wait(frame_time)
  tab.set_gpu_drawing(false)
}

// This draws only the last frames, once `steps` are over.
pub fn skip_through(tab: BrowserTab, steps: fn()) {
  tab.set_gpu_drawing(false)
  steps()
  tab.set_gpu_drawing(true)
  wait(frame_time * 2)
}

pub fn skip_to_peak_of_flash(tab: BrowserTab, caption: Str) {
  skip_through(tab, () => {
    while corner_of(tab) != caption { wait(frame_time) }
    wait(150ms)
  })
}

pub fn wait_for_flash(tab: BrowserTab) {
  caption = corner_of(tab)
  while corner_of(tab) == caption { wait(frame_time) }
}

pub fn wait_for_eruption(tab: BrowserTab) {
  expect becomes_true(20s, () => tab.is_visible("Open the album"))
}

pub fn reload_later(tab: BrowserTab) {
  wait(3s)
  tab.reload()
  wait_for_eruption(tab)
}

pub fn only_text_of(tab: BrowserTab, selector: Str) -> Text {
  texts = tab.texts(css(selector))
  expect texts.size == 1
  texts[0]
}

// The caption of the photograph that's exposing.
pub fn corner_of(tab: BrowserTab) -> Text { only_text_of(tab, ".corner span") }

// The instruments' four charges, and then the line about the field.
pub fn figures_of(tab: BrowserTab) -> List<Text> { tab.texts(css(".instruments :is(dd, span)")) }

// A canvas's width and height, in pixels.
pub fn size_of(tab: BrowserTab, canvas: Str) -> (Int, Int) {
  [across, down] = ["width", "height"].filter_map(side => tab.attribute(css(canvas), side))
    else panic("a canvas has a size")
  (number_in(across), number_in(down))
}

pub fn number_in(text: Str) -> Int {
  text.replace("−", "-").replace(",", "").to_int() else panic("{text} isn't a number")
}
