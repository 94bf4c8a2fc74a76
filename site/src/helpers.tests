// What the page's tests share.
import shading { Vec2, vec2 }
import test_tabs {
  BoundingBox, BrowserTab, TestColor, TestFile, becomes_true, css, open_blank_tab, wait,
}
import ./picture/patterns { distance_to_line }
import ./picture/stage
import ./session
import ./storm/storm { Storm }
import ./storm/strike { Strike }

pub const width = 480
pub const height = 300
pub const frame_time = 50ms

// A window that's quick to draw, for tests that don't look for anything in the scene.
pub const small_window = (160, 100)

pub const interrupted =
  "The graphics were interrupted. The eruption will start again when they're back."

// Drawing in software is slow, so most tests draw only the first three frames, which give No. 1
// some light, and then any that they ask for.
pub type Drawing = all_frames | first_frames | no_frames

// The page, `at` this long after it opened, at 20 frames a second.
pub fn open_world(
  seed: u32 = 1,
  size: (Int, Int) = (width, height),
  at: Duration = frame_time * 3,
  draws: Drawing = :first_frames,
  has_touch_screen: Bool = false,
) -> BrowserTab {
  tab = open_blank_tab()
  tab.add_gpu()
  if has_touch_screen { tab.add_touch_screen() }
  tab.resize(size.0, size.1)
  tab.set_frame_rate(20)
  tab.set_gpu_drawing(draws is not :no_frames)
  tab.visit("/?seed={seed}")
  wait(frame_time * 3)
  tab.set_gpu_drawing(draws is :all_frames)
  wait(at - frame_time * 3)
  tab
}

pub fn draw_frame(tab: BrowserTab) {
  tab.set_gpu_drawing(true)
  wait(frame_time)
  tab.set_gpu_drawing(false)
}

// This draws only the last frames, once `steps` are over.
pub fn skip_through(tab: BrowserTab, steps: fn()) {
  tab.set_gpu_drawing(false)
  steps()
  tab.set_gpu_drawing(true)
  wait(frame_time * 2)
}

// The same storm as the page has when it opens, which says where to look for things.
pub fn twin_storm(seed: u32 = 1) -> Storm {
  var twin = Storm(seed)
  for _ in 0..session.head_start_steps { _ = twin.step() }
  twin
}

pub fn next_strike(edit twin: Storm) -> Strike {
  loop {
    if twin.step() is some(strike) { return strike }
  }
}

// Some places along a bolt's main channels.
pub fn trunk_of(strike: Strike) -> List<Vec2> {
  trunk = strike.jumps.filter(jump => jump.load > 60)
  List.filled_by(10, k => trunk[k * trunk.size / 10].from)
}

pub fn first_trunk(seed: u32 = 1) -> List<Vec2> {
  var twin = twin_storm(seed: seed)
  trunk_of(next_strike(edit twin))
}

// Where a place in the world is in the window.
pub fn pixel_of(at: Vec2) -> (F64, F64) {
  camera = stage.camera_for(F32(width) / F32(height))
  uv = (at - camera.top_left) / camera.size
  (F64(uv.x) * F64(width), F64(uv.y) * F64(height))
}

pub fn color_at(tab: BrowserTab, at: Vec2) -> TestColor {
  (x, y) = pixel_of(at)
  tab.color_at(css("#world"), x, y)
}

fn color_on_photograph(tab: BrowserTab, canvas: Str, at: Vec2) -> TestColor {
  ((x, y), box) = (pixel_of(at), tab.bounding_box(css(canvas)))
  tab.color_at(css(canvas), x * box.width / F64(width), y * box.height / F64(height))
}

pub fn color_in_corner(tab: BrowserTab, at: Vec2) -> TestColor {
  color_on_photograph(tab, corner_canvas, at)
}

pub fn color_in_album(tab: BrowserTab, at: Vec2) -> TestColor {
  color_on_photograph(tab, album_canvas, at)
}

// `pixels` are those of a saved file that's `across` pixels wide.
pub fn color_of_pixel(pixels: [u8], across: Int, x: Int, y: Int) -> TestColor {
  start = (y * across + x) * 4
  TestColor { r: pixels[start], g: pixels[start + 1], b: pixels[start + 2], a: pixels[start + 3] }
}

pub fn color_in_file(pixels: [u8], at: Vec2) -> TestColor {
  (x, y) = pixel_of(at)
  color_of_pixel(pixels, width, x.to_int_clamped(0, width), y.to_int_clamped(0, height))
}

pub fn places_all_over() -> List<Vec2> {
  List.filled_by(49, k => vec2(F32(k % 7) * 27.1 - 80, F32(k / 7) * 17.1 + 1))
}

pub fn is_fiery(color: TestColor) -> Bool { color.r > 150 and color.r > color.b + 60 }

pub fn is_white(color: TestColor) -> Bool { color.r > 215 and color.g > 215 and color.b > 235 }

// The places on one bolt's main channels that are clear of the other bolts', and of the crater's
// glare.
pub fn places_only_on(strikes: [Strike], which: Int) -> List<Vec2> {
  others = (strikes[..which] + strikes[which + 1..]).flat_map(
    strike => strike.jumps.filter(jump => jump.load > 3)
  )
  trunk = strikes[which].jumps.filter(jump => jump.load > 60).map(jump => jump.to)
  trunk.filter(at => at.y < 62 and others.all(jump => distance_to_line(at, jump.from, jump.to) > 1))
}

// On a photograph, a bolt's channel is far brighter than the cloud that it lights.
pub fn is_channel(color: TestColor) -> Bool { color.g > 190 and color.b > 230 }

pub fn wait_for_flash(tab: BrowserTab) {
  caption = corner_of(tab)
  while corner_of(tab) == caption { wait(frame_time) }
}

pub fn wait_for_eruption(tab: BrowserTab) {
  expect becomes_true(20s, () => tab.is_visible("Open the album"))
}

pub const corner_canvas = ".print canvas"
pub const album_canvas = ".album canvas"

pub fn only_text_of(tab: BrowserTab, selector: Str) -> Text {
  texts = tab.texts(css(selector))
  expect texts.size == 1
  texts[0]
}

// The caption of the photograph that's exposing.
pub fn corner_of(tab: BrowserTab) -> Text { only_text_of(tab, ".print span") }

// Presses New exposure, and waits for the film to wind on.
pub fn finish_photograph(tab: BrowserTab) {
  (number, _) = corner_of(tab).cut_text(" · ")
  tab.click("Open the album")
  tab.click("New exposure")
  expect becomes_true(1s, () => not corner_of(tab).starts_with("{number} "))
}

// Saves the photograph that's open.
pub fn save_shown(tab: BrowserTab) -> TestFile {
  earlier = tab.downloads().size
  tab.click("Save")
  expect becomes_true(2s, () => tab.downloads().size > earlier)
  tab.downloads()[earlier]
}

pub fn open_previous(tab: BrowserTab) {
  tab.click("Open the album")
  tab.click("Earlier")
}

// A canvas's width and height, in pixels.
pub fn size_of(tab: BrowserTab, canvas: Str) -> (Int, Int) {
  [across, down] = ["width", "height"].filter_map(side => tab.attribute(css(canvas), side))
    else panic("a canvas has a size")
  (number_in(across), number_in(down))
}

// All that can be seen of a finished photograph. `notes` are what the album says under it.
pub data Seen { caption: Text, size: (Int, Int), file: TestFile, notes: List<Text> }

pub fn look_at_shown(tab: BrowserTab) -> Seen {
  Seen {
    caption: caption_of(tab),
    size: size_of(tab, album_canvas),
    file: save_shown(tab),
    notes: notes_of(tab),
  }
}

// Looks at each finished photograph, from the oldest on, and closes the album again.
fn leaf_through<T>(tab: BrowserTab, look: fn() -> T) -> List<T> {
  tab.click("Open the album")
  expect notes_of(tab) == []
  var seen = List<T>()
  while tab.is_enabled("Earlier") {
    tab.click("Earlier")
    seen.insert(0, look())
  }

  tab.click("Close")
  seen
}

pub fn look_through(tab: BrowserTab) -> List<Seen> { leaf_through(tab, () => look_at_shown(tab)) }

pub fn number_of(caption: Str) -> Int { number_in(caption.words().list()[1]) }

pub const not_stored = "Not stored. Save it before you leave."

pub fn numbers_finished(tab: BrowserTab) -> List<Int> {
  leaf_through(tab, () => number_of(caption_of(tab)))
}

pub fn stored_bytes(tab: BrowserTab, number: Int) -> List<u8> {
  tab.stored_file("photograph/{number}")?.body else panic("No. {number} is stored")
}

pub fn numbers_stored(tab: BrowserTab) -> List<Int> {
  List.filled_by(30, k => k).filter(number => tab.stored_file("photograph/{number}") is not none)
}

pub fn number_in(text: Str) -> Int {
  text.replace("−", "-").replace(",", "").to_int() else panic("{text} isn't a number")
}

// The caption of the photograph that's open.
pub fn caption_of(tab: BrowserTab) -> Text { only_text_of(tab, ".album h2") }

pub fn notes_of(tab: BrowserTab) -> List<Text> { tab.texts(css(".album p")) }

// The caption and the switch have to agree.
pub fn is_shown_as_kept(tab: BrowserTab) -> Bool {
  is_on = tab.is_checked("Keep")
  expect caption_of(tab).ends_with(" · kept") == is_on
  is_on
}

pub fn finish_until(tab: BrowserTab, exposing: Int) {
  while number_of(corner_of(tab)) < exposing { finish_photograph(tab) }
  expect number_of(corner_of(tab)) == exposing
}

pub fn open_at(tab: BrowserTab, number: Int) {
  tab.click("Open the album")
  while number_of(caption_of(tab)) != number { tab.click("Earlier") }
}

pub fn press_keep_on(tab: BrowserTab, number: Int) {
  open_at(tab, number)
  tab.click("Keep")
  tab.click("Close")
}

// The numbers of all the photographs, with the one that's exposing, and of those that are kept.
pub fn contents_of(tab: BrowserTab) -> (List<Int>, List<Int>) {
  var numbers = List<Int>(), kept = List<Int>()
  tab.click("Open the album")
  loop {
    numbers.insert(0, number_of(caption_of(tab)))
    if is_shown_as_kept(tab) { kept.insert(0, numbers[0]) }
    if tab.is_disabled("Earlier") { break }
    tab.click("Earlier")
  }

  tab.click("Close")
  (numbers, kept)
}

pub fn from_to(first: Int, last: Int) -> List<Int> {
  List.filled_by(last - first + 1, k => first + k)
}

pub fn reload_later(tab: BrowserTab) {
  wait(3s)
  tab.reload()
  wait_for_eruption(tab)
}

pub fn look_at(tab: BrowserTab, number: Int) -> Seen {
  open_at(tab, number)
  seen = look_at_shown(tab)
  tab.click("Close")
  seen
}

// Gives the photograph a frame of light first, so that no two are alike.
pub fn finish_lit(tab: BrowserTab) {
  draw_frame(tab)
  finish_photograph(tab)
}

pub fn is_replaying(tab: BrowserTab) -> Bool { tab.count(css(".player h2")) > 0 }

// The caption of the bolt that's being replayed.
pub fn bolt_caption_of(tab: BrowserTab) -> Text { only_text_of(tab, ".player h2") }

pub fn window_box(across: Int, down: Int) -> BoundingBox {
  BoundingBox { x: 0, y: 0, width: F64(across), height: F64(down) }
}

// Each box is inside `room`, and overlaps none of the others.
pub fn expect_to_fit(boxes: [BoundingBox], room: BoundingBox) {
  for k, box in boxes {
    expect box.x >= room.x and box.x + box.width <= room.x + room.width
    expect box.y >= room.y and box.y + box.height <= room.y + room.height
    expect not boxes[..k].any(other => other.overlaps(box))
  }
}
