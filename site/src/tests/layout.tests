// Each screen fits the window. style.css lists the layouts.
import random
import shading { Vec2, vec2 }
import test_tabs { BoundingBox, BrowserTab, becomes_true, css, wait }
import ../picture/stage
import ../storm/land
import ./helpers/in_album {
  finish_photograph, is_shown_as_kept, no_room, not_stored, notes_of, open_at, press_keep_on,
}
import ./helpers/in_replay { bolt_caption_of, is_replaying }
import ./helpers/in_storage { made_up_file }
import ./helpers/world { figures_of, frame_time, height, open_world, wait_for_eruption, width }

with test_tabs

fn window_box(across: Int, down: Int) -> BoundingBox {
  BoundingBox { x: 0, y: 0, width: F64(across), height: F64(down) }
}

// Each box is inside `room`, and overlaps none of the others.
fn expect_to_fit(boxes: [BoundingBox], room: BoundingBox) {
  for k, box in boxes {
    expect box.x >= room.x and box.x + box.width <= room.x + room.width
    expect box.y >= room.y and box.y + box.height <= room.y + room.height
    expect not boxes[..k].any(other => other.overlaps(box))
  }
}

// --- The live storm ---

test "nothing overlaps or leaves the window, whatever its shape and the photograph's" {
  set_time_limit(12m)
  tab = open_world(size: each((width, height), (150, 400)))
  for (across, down) in [(360, 720), (568, 320), (720, 360), (844, 300), (768, 1024), (1280, 600)] {
    tab.resize(across, down)
    boxes = tab.bounding_boxes(css("main > header, .controls, .instruments, .corner"))
    expect_to_fit(boxes, window_box(across, down))
  }
}

test "an upright photograph keeps clear of the buttons once the phone is turned" {
  set_time_limit(12m)
  tab = open_world(size: (360, 720))
  tab.resize(720, 360)
  expect not tab.bounding_box(css(".corner")).overlaps(tab.bounding_box("Thunder"))
}

// --- A replay ---

// Where a part of the world is, in a window of this size.
fn box_in(across: Int, down: Int, from: Vec2, to: Vec2) -> BoundingBox {
  camera = stage.camera_for(F32(across) / F32(down))
  scale = F32(down) / camera.size.y
  (corner, size) = ((from - camera.top_left) * scale, (to - from) * scale)
  BoundingBox { x: F64(corner.x), y: F64(corner.y), width: F64(size.x), height: F64(size.y) }
}

// The crater and the plume above it.
fn plume_in(across: Int, down: Int) -> BoundingBox {
  box_in(across, down, vec2(-35, 5), vec2(35, 70))
}

fn expect_replay_to_fit(tab: BrowserTab, across: Int, down: Int) {
  crater = box_in(across, down, land.vent - vec2(6, 8), land.vent + vec2(6, 4))
  for player in [".player", ".player > *"] {
    parts = "main > header, .controls button, .instruments, {player}, .actions button"
    boxes = tab.bounding_boxes(css(parts))
    expect_to_fit(boxes, window_box(across, down))
    expect not boxes.any(box => box.overlaps(crater))
  }
}

fn drag_progress_to_end(tab: BrowserTab) {
  slider = tab.bounding_box("Progress")
  tab.finger_down("Progress", 8, slider.height / 2)
  tab.finger_move("Progress", slider.width, slider.height / 2)
  tab.finger_up()
}

test "on a phone, either way up, a replay works by touch and covers neither itself nor the plume (seed 3)" {
  set_time_limit(12m)
  tab = open_world(seed: 3, at: 7s, draws: :no_frames, has_touch_screen: true)
  upright = [(390, 800), (360, 640), (320, 568), (768, 1024)]
  for (across, down) in upright[..] + [(800, 390), (844, 300), (667, 375), (568, 320), (480, 300)] {
    tab.resize(across, down)
    tab.tap("Replay")
    expect_replay_to_fit(tab, across, down)
    covers = tab.bounding_boxes(css("main > header, .controls button, .player, .actions button"))
    expect not covers.any(box => box.overlaps(plume_in(across, down)))

    tab.tap("Earlier bolt")
    expect bolt_caption_of(tab).starts_with("Bolt 3 ")
    tab.tap("Later bolt")
    drag_progress_to_end(tab)
    expect bolt_caption_of(tab) == "Bolt 4 · to the ground · 580 of 580 grains"

    tab.tap("Play")
    tab.tap("Pause")
    earlier = tab.downloads().size
    tab.tap("Save picture")
    expect becomes_true(2s, () => tab.downloads().size > earlier)
    file = tab.downloads()[earlier].body
    expect file.be32(16) == u32(across) and file.be32(20) == u32(down)
    tab.tap("Back to the storm")
    expect not is_replaying(tab)
  }
}

test "on a small phone on its side, a tap on Thunder or Replay reaches that button" {
  set_time_limit(12m)
  tab = open_world(seed: 3, at: 6s, draws: :no_frames, has_touch_screen: true)
  for (across, down) in [(568, 240), (568, 260), (640, 256)] {
    tab.resize(across, down)
    tab.tap("Replay")
    expect_replay_to_fit(tab, across, down)
    for is_on in ["true", "false"] {
      tab.tap("Thunder")
      expect tab.attribute("Thunder", "aria-pressed") == is_on
    }

    tab.tap("Replay")
    wait(frame_time * 2)
    expect not is_replaying(tab) and tab.downloads() == []
  }
}

test "on a small upright phone, a replay leaves the crater and the figures in view (seed 3)" {
  set_time_limit(12m)
  tab = open_world(seed: 3, at: 6s, draws: :no_frames, has_touch_screen: true)
  for (across, down) in [(320, 454), (320, 480), (412, 430)] {
    tab.resize(across, down)
    tab.tap("Replay")
    drag_progress_to_end(tab)
    expect bolt_caption_of(tab) == "Bolt 4 · to the ground · 580 of 580 grains"
    expect figures_of(tab) == ["−124,135", "+53,760", "+70,375", "0", "Field at 67% of breakdown"]
    expect_replay_to_fit(tab, across, down)
    tab.tap("Back to the storm")
  }
}

// The height of each control and figure, and of the words that say that it's a replay.
fn heights_of(tab: BrowserTab) -> List<F64> {
  parts = "header p, .controls button, .instruments :is(dd, span), .replay :is(h2, button, input)"
  tab.bounding_boxes(css(parts)).map(box => box.height)
}

test "a replay fits any window that's as large as one of the smallest three, with nothing shrunk" {
  set_time_limit(12m)
  tab = open_world(seed: 3, at: 6s, draws: :no_frames, has_touch_screen: each(true, false))
  tab.press("r")
  tab.type("Progress", "100")

  // Nothing may be smaller than it is on a large phone, one way up or the other.
  least = [(390, 800), (844, 390)].map(((across, down)) => {
    tab.resize(across, down)
    heights_of(tab)
  })

  var rng = random.new(1)
  for (narrowest, lowest) in [(568, 240), (320, 454), (412, 430)] {
    // Most of the windows are near the smallest, and many are just as narrow or as low.
    for room in [8, 30, 150, 400, 1500] {
      for _ in 0..12 {
        across = narrowest + max(rng.below(room * 5 / 4) - room / 4, 0)
        down = lowest + max(rng.below(room * 5 / 4) - room / 4, 0)
        tab.resize(across, down)
        expect_replay_to_fit(tab, across, down)
        heights = heights_of(tab)
        expect heights.size == least[0].size
        for k, tall in heights { expect tall >= min(least[0][k], least[1][k]) - 0.1 }
        expect tab.bounding_boxes(css("button, input")).all(box => box.width >= 32)
      }
    }
  }
}

// --- The album ---

const phones = [(390, 800), (800, 390), (320, 568), (568, 320), (667, 375), (844, 300)]

fn expect_album_to_fit(tab: BrowserTab, window: (Int, Int)) {
  dialog = tab.bounding_box(css(".album"))
  expect_to_fit([dialog], window_box(window.0, window.1))

  // The buttons that zoom lie on the picture.
  boxes = tab.bounding_boxes(css(".album :is(figure, p, h2, label, .row > button)"))
  expect_to_fit(boxes, dialog)
  expect tab.bounding_box("Zoom in").x >= boxes[0].x
}

test "on a phone, either way up, a tap keeps a photograph or lets it go, and the album fits" {
  set_time_limit(12m)
  size = each((390, 800), (800, 390), (320, 568))
  tab = open_world(seed: 3, size: size, draws: :no_frames, has_touch_screen: true)
  finish_photograph(tab)
  open_at(tab, 1)
  for window in phones {
    tab.resize(window.0, window.1)
    place = tab.bounding_box("Keep")
    for is_kept in [true, false] {
      tab.tap("Keep")
      expect is_shown_as_kept(tab) == is_kept and tab.bounding_box("Keep") == place
      expect_album_to_fit(tab, window)
    }
  }
}

test "the album fits a phone with a long number and both of its notes" {
  set_time_limit(12m)
  size = each((195, 400), (400, 195))
  tab = open_world(seed: 3, size: size, draws: :no_frames, has_touch_screen: true)
  for number in 101..=110 { tab.store_file("photograph/{number}", made_up_file(number)) }
  tab.reload()
  wait_for_eruption(tab)
  tab.resize(800, 600)
  for number in 101..=110 { press_keep_on(tab, number) }
  tab.set_storage_full(true)
  finish_photograph(tab)
  open_at(tab, 111)
  expect notes_of(tab) == [not_stored, no_room]
  for window in phones {
    tab.resize(window.0, window.1)
    expect_album_to_fit(tab, window)
    tab.tap("Earlier")
    expect_album_to_fit(tab, window)
    tab.tap("Later")
  }
}
