// What the page's tests share.
import shading { Vec2 }
import test_tabs { BrowserTab, TestColor, TestFile, becomes_true, css, open_blank_tab, wait }
import ./picture/patterns { distance_to_line }
import ./picture/stage
import ./session
import ./storm/storm { Storm }
import ./storm/strike { Strike }

pub const width = 480
pub const height = 300
pub const frame_time = 50ms

// A window that's quick to draw, for tests that don't look for anything in the scene.
pub const small_window = (160, 100)

pub const interrupted =
  "The graphics were interrupted. The eruption will start again when they're back."

// Drawing in software is slow, so most tests draw only the first three frames, which give No. 1
// some light, and then any that they ask for.
pub type Drawing = all_frames | first_frames | no_frames

// The page, `at` this long after it opened, at 20 frames a second.
pub fn open_world(
  seed: u32 = 1,
  size: (Int, Int) = (width, height),
  at: Duration = frame_time * 3,
  draws: Drawing = :first_frames,
  has_touch_screen: Bool = false,
) -> BrowserTab {
  tab = open_blank_tab()
  tab.add_gpu()
  if has_touch_screen { tab.add_touch_screen() }
  tab.resize(size.0, size.1)
  tab.set_frame_rate(20)
  tab.set_gpu_drawing(draws is not :no_frames)
  tab.visit("/?seed={seed}")
  wait(frame_time * 3)
  tab.set_gpu_drawing(draws is :all_frames)
  wait(at - frame_time * 3)
  tab
}

// This draws only the last frames, once `steps` are over.
pub fn skip_through(tab: BrowserTab, steps: fn()) {
  tab.set_gpu_drawing(false)
  steps()
  tab.set_gpu_drawing(true)
  wait(frame_time * 2)
}

// The same storm as the page has when it opens, which says where to look for things.
pub fn twin_storm(seed: u32 = 1) -> Storm {
  var twin = Storm(seed)
  for _ in 0..session.head_start_steps { _ = twin.step() }
  twin
}

pub fn next_strike(edit twin: Storm) -> Strike {
  loop {
    if twin.step() is some(strike) { return strike }
  }
}

// Some places along a bolt's main channels.
pub fn trunk_of(strike: Strike) -> List<Vec2> {
  trunk = strike.jumps.filter(jump => jump.load > 60)
  List.filled_by(10, k => trunk[k * trunk.size / 10].from)
}

// Where a place in the world is in the window.
pub fn pixel_of(at: Vec2) -> (F64, F64) {
  camera = stage.camera_for(F32(width) / F32(height))
  uv = (at - camera.top_left) / camera.size
  (F64(uv.x) * F64(width), F64(uv.y) * F64(height))
}

pub fn color_at(tab: BrowserTab, at: Vec2) -> TestColor {
  (x, y) = pixel_of(at)
  tab.color_at(css("#world"), x, y)
}

pub fn color_on_print(tab: BrowserTab, at: Vec2, print: Str = ".print canvas") -> TestColor {
  ((x, y), box) = (pixel_of(at), tab.bounding_box(css(print)))
  tab.color_at(css(print), x * box.width / F64(width), y * box.height / F64(height))
}

pub fn is_fiery(color: TestColor) -> Bool { color.r > 150 and color.r > color.b + 60 }

pub fn is_white(color: TestColor) -> Bool { color.r > 215 and color.g > 215 and color.b > 235 }

// The places on one bolt's main channels that are clear of the other bolts', and of the crater's
// glare.
pub fn places_only_on(strikes: [Strike], which: Int) -> List<Vec2> {
  others = (strikes[..which] + strikes[which + 1..]).flat_map(
    strike => strike.jumps.filter(jump => jump.load > 3)
  )
  trunk = strikes[which].jumps.filter(jump => jump.load > 60).map(jump => jump.to)
  trunk.filter(at => at.y < 62 and others.all(jump => distance_to_line(at, jump.from, jump.to) > 1))
}

// On a photograph, a bolt's channel is far brighter than the cloud that it lights.
pub fn is_channel(color: TestColor) -> Bool { color.g > 190 and color.b > 230 }

pub fn wait_for_flash(tab: BrowserTab) {
  caption = tab.texts(css(".print span"))
  while tab.texts(css(".print span")) == caption { wait(frame_time) }
}

pub fn wait_for_eruption(tab: BrowserTab) {
  expect becomes_true(20s, () => tab.is_visible("Open the album"))
}

pub fn corner_of(tab: BrowserTab) -> Text { tab.texts(css(".print span"))[0] }

// Presses New exposure, and waits for the film to wind on.
pub fn finish_photograph(tab: BrowserTab) {
  (number, _) = corner_of(tab).cut_text(" · ")
  tab.click("Open the album")
  tab.click("New exposure")
  expect becomes_true(1s, () => not corner_of(tab).starts_with("{number} "))
}

// Saves the photograph that's open.
pub fn save_shown(tab: BrowserTab) -> TestFile {
  earlier = tab.downloads().size
  tab.click("Save")
  expect becomes_true(2s, () => tab.downloads().size > earlier)
  tab.downloads()[earlier]
}

pub fn open_previous(tab: BrowserTab) {
  tab.click("Open the album")
  tab.click("Earlier")
}

// The size in pixels of the photograph that's open.
pub fn size_shown(tab: BrowserTab) -> List<Text> {
  ["width", "height"].filter_map(side => tab.attribute(css(".album canvas"), side))
}

// All that can be seen of a finished photograph. `notes` are what the album says under it.
pub data Seen { caption: Text, size: List<Text>, file: TestFile, notes: List<Text> }

pub fn look_at_shown(tab: BrowserTab) -> Seen {
  Seen {
    caption: tab.texts(css(".album h2"))[0],
    size: size_shown(tab),
    file: save_shown(tab),
    notes: tab.texts(css(".album p")),
  }
}

// Looks at each finished photograph, from the oldest on, and closes the album again.
pub fn leaf_through<T>(tab: BrowserTab, look: fn() -> T) -> List<T> {
  tab.click("Open the album")
  expect tab.texts(css(".album p")) == []
  var seen = List<T>()
  while tab.is_enabled("Earlier") {
    tab.click("Earlier")
    seen.insert(0, look())
  }

  tab.click("Close")
  seen
}

pub fn number_of(caption: Str) -> Int { number_in(caption.words().list()[1]) }

pub const not_stored = "Not stored. Save it before you leave."

pub fn numbers_finished(tab: BrowserTab) -> List<Int> {
  leaf_through(tab, () => number_of(tab.texts(css(".album h2"))[0]))
}

pub fn stored_bytes(tab: BrowserTab, number: Int) -> List<u8> {
  tab.stored_file("photograph/{number}")?.body else panic("No. {number} is stored")
}

pub fn numbers_stored(tab: BrowserTab) -> List<Int> {
  List.filled_by(30, k => k).filter(number => tab.stored_file("photograph/{number}") is not none)
}

pub fn number_in(text: Str) -> Int {
  text.replace("−", "-").replace(",", "").to_int() else panic("{text} isn't a number")
}

pub fn caption_of(tab: BrowserTab) -> Text { tab.texts(css(".album h2"))[0] }

pub fn notes_of(tab: BrowserTab) -> List<Text> { tab.texts(css(".album p")) }

// The caption and the switch have to agree.
pub fn is_shown_as_kept(tab: BrowserTab) -> Bool {
  is_on = tab.is_checked("Keep")
  expect caption_of(tab).ends_with(" · kept") == is_on
  is_on
}

pub fn finish_until(tab: BrowserTab, exposing: Int) {
  while number_of(corner_of(tab)) < exposing { finish_photograph(tab) }
}

pub fn open_at(tab: BrowserTab, number: Int) {
  tab.click("Open the album")
  while number_of(caption_of(tab)) != number { tab.click("Earlier") }
}

pub fn press_keep_on(tab: BrowserTab, number: Int) {
  open_at(tab, number)
  tab.click("Keep")
  tab.click("Close")
}

// The numbers of all the photographs, with the one that's exposing, and of those that are kept.
pub fn contents_of(tab: BrowserTab) -> (List<Int>, List<Int>) {
  var numbers = List<Int>(), kept = List<Int>()
  tab.click("Open the album")
  loop {
    numbers.insert(0, number_of(caption_of(tab)))
    if is_shown_as_kept(tab) { kept.insert(0, numbers[0]) }
    if tab.is_disabled("Earlier") { break }
    tab.click("Earlier")
  }

  tab.click("Close")
  (numbers, kept)
}

pub fn from_to(first: Int, last: Int) -> List<Int> {
  List.filled_by(last - first + 1, k => first + k)
}

pub fn reload_later(tab: BrowserTab) {
  wait(3s)
  tab.reload()
  wait_for_eruption(tab)
}

pub fn look_at(tab: BrowserTab, number: Int) -> Seen {
  open_at(tab, number)
  seen = look_at_shown(tab)
  tab.click("Close")
  seen
}

// Gives the photograph a frame of light first, so that no two are alike.
pub fn finish_lit(tab: BrowserTab) {
  tab.set_gpu_drawing(true)
  wait(frame_time)
  tab.set_gpu_drawing(false)
  finish_photograph(tab)
}
