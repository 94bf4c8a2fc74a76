// What goes on a photograph, and when the film winds on.
import shading { Vec2 }
import test_tabs { BrowserTab, TestColor, becomes_true, css, wait }
import ./helpers/colors {
  album_canvas, color_at, color_in_album, color_in_file, colors_in_album, corner_canvas, is_channel,
  is_white, places_all_over,
}
import ./helpers/in_album {
  caption_of, contents_of, is_shown_as_kept, notes_of, open_at, save_and_close_tab,
}
import ./helpers/in_replay { bolt_caption_of }
import ./helpers/in_storage { numbers_stored }
import ./helpers/png
import ./helpers/twins { first_trunk, next_strike, places_only_on, twin_held_at, twin_storm }
import ./helpers/world {
  corner_of, frame_time, height, open_world, size_of, skip_through, skip_to_peak_of_flash,
  small_window, wait_for_eruption, wait_for_flash, width,
}

with test_tabs

test "the map of charges is on no photograph (seed 3)" {
  set_time_limit(24m)
  files = [false, true].map(shows_charges => {
    tab = open_world(seed: 3, size: small_window, at: 200ms)
    if shows_charges { tab.click("Charges") }
    skip_through(tab, () => wait(1450ms))
    tab.set_gpu_drawing(false)
    tab.click("Open the album")
    expect caption_of(tab) == "No. 1 · 1 flash"
    save_and_close_tab(tab)
  })

  expect files[0] == files[1] and Set.of(png.pixels_of(files[0].body)).size > 100
}

// --- At a flash ---

test "the film winds on at the ninth flash" {
  set_time_limit(12m)
  tab = open_world()
  var captions = Set<Text>()
  while captions.size < 10 {
    captions.add(corner_of(tab))
    wait(500ms)
  }

  expect captions.has("No. 1 · 8 flashes") and captions.has("No. 2 · 1 flash")
}

fn is_clear_of_channels(color: TestColor) -> Bool { color.g < 150 and color.b < 195 }

test "eight flashes all stay on their photograph, and the ninth is alone on the next (seed 13)" {
  set_time_limit(48m)

  // With this seed, the seventh and eighth flashes are still glowing when the ninth winds the film
  // on.
  var twin = twin_storm(seed: 13)
  strikes = List.filled_by(9, _ => next_strike(edit twin))
  places = List.filled_by(9, k => places_only_on(strikes, k))
  expect places.all(own => not own.is_empty())
  (first_eight, ninth) = (places[..8].flat_map(own => own), places[8])

  tab = open_world(seed: 13, draws: :all_frames)
  for count in 1..=8 {
    skip_to_peak_of_flash(tab, "No. 1 · {count.with_noun("flash", "flashes")}")
  }

  skip_through(tab, () => wait(250ms))
  expect becomes_true(200ms, () => corner_of(tab) == "No. 2 · 1 flash")
  wait(200ms)
  tab.click("Open the album")
  wait(frame_time * 2)
  expect caption_of(tab) == "No. 2 · 1 flash"
  expect colors_in_album(tab, ninth).all(is_channel)
  expect colors_in_album(tab, first_eight).all(is_clear_of_channels)

  tab.click("Earlier")
  wait(frame_time * 2)
  expect caption_of(tab) == "No. 1 · 8 flashes"
  expect colors_in_album(tab, first_eight).all(is_channel)
  expect colors_in_album(tab, ninth).all(is_clear_of_channels)
}

// A canvas's width over its height.
fn shape_of(tab: BrowserTab, canvas: Str) -> F32 {
  (across, down) = size_of(tab, canvas)
  F32(across) / F32(down)
}

test "once a phone has been turned on its side, a bolt near the window's edge is photographed (seed 1)" {
  set_time_limit(12m)

  // An upright window shows only 52 units to each side of the volcano.
  var twin = twin_held_at(470, 150), far_trunk = List<Vec2>(), flashes = 0
  while far_trunk.size < 5 {
    jumps = next_strike(edit twin).jumps
    far_trunk = jumps.filter(jump => jump.load > 60 and 55 < jump.to.x < 85).map(jump => jump.to)
    flashes += 1
  }

  expect flashes <= 8

  tab = open_world(size: (200, 400))
  tab.resize(width, height)
  tab.point_at(css("#world"), 470, 150)
  tab.pointer_down()
  skip_through(tab, () => {
    for _ in 0..flashes { wait_for_flash(tab) }
    wait(150ms)
  })

  expect far_trunk.count(at => is_white(color_at(tab, at))) > far_trunk.size / 2
  tab.pointer_up()
  tab.click("Open the album")
  wait(frame_time * 2)
  expect shape_of(tab, album_canvas) == shape_of(tab, "#world")
  expect colors_in_album(tab, far_trunk).all(is_channel)
}

test "however the window changes shape, each flash goes on a photograph of all that it shows" {
  set_time_limit(12m)
  upright = (200, 400)
  usual = (width, height)
  wide = (600, 200)
  tab = open_world()

  // This goes from each shape to each of the others.
  for (across, down) in [upright, wide, usual, wide, upright, usual] {
    tab.resize(across, down)
    wait_for_flash(tab)
    expect shape_of(tab, corner_canvas) == F32(across) / F32(down)
  }

  // A larger window of the same shape shows no more, so the film stays where it is.
  tab.resize(width * 2, height * 2)
  wait_for_flash(tab)
  expect corner_of(tab) == "No. 7 · 2 flashes"
}

// --- At New exposure ---

test "a new exposure starts blank, and the old one can still be seen and saved (seed 1)" {
  set_time_limit(12m)
  trunk = first_trunk()
  tab = open_world(draws: :all_frames)
  skip_to_peak_of_flash(tab, "No. 1 · 1 flash")
  skip_through(tab, () => wait(1400ms))
  caption = corner_of(tab)
  skip_through(tab, () => {
    tab.click("Open the album")
    tab.click("New exposure")
    wait(frame_time)
    tab.click("Open the album")
  })

  expect caption_of(tab) == "No. 2 · 0 flashes" and tab.is_disabled("Later")
  expect not trunk.any(at => is_white(color_in_album(tab, at)))

  tab.click("Earlier")
  wait(frame_time * 2)
  expect caption_of(tab) == caption and tab.is_disabled("Earlier")
  expect trunk.all(at => is_white(color_in_album(tab, at)))

  tab.click("Save")
  expect becomes_true(1s, () => tab.downloads().size == 1)
  file = tab.downloads()[0]
  expect file.name == "lightning-in-the-ash-1.png" and file.body[1..4] == "PNG"
  expect file.body.be32(16) == width and file.body.size > 30_000

  // The file has the very colors that the album shows, along the bolt and all over the picture.
  pixels = png.pixels_of(file.body)
  expect pixels.size == width * height * 4
  for at in trunk + places_all_over() {
    expect color_in_file(pixels, at) == TestColor { ..color_in_album(tab, at), a: 255 }
  }
}

test "a flash that's under way when a new exposure starts is on the old photograph alone (seed 11)" {
  set_time_limit(12m)
  trunk = first_trunk(seed: 11)
  tab = open_world(seed: 11)
  tab.click("Open the album")
  while corner_of(tab) != "No. 1 · 1 flash" { wait(frame_time) }
  tab.set_gpu_drawing(true)
  tab.click("New exposure")
  expect becomes_true(400ms, () => corner_of(tab) == "No. 2 · 0 flashes")

  tab.click("Open the album")
  wait(frame_time * 2)
  expect caption_of(tab) == "No. 2 · 0 flashes"

  // The bolt still glows in the sky, but the new picture has only the crater's light there.
  expect trunk.all(at => color_at(tab, at).b > 160)
  expect colors_in_album(tab, trunk).all(color => color.r > color.b + 60)

  tab.click("Earlier")
  wait(frame_time * 2)
  expect caption_of(tab) == "No. 1 · 1 flash"
  expect colors_in_album(tab, trunk).all(is_white)
}

test "New exposure waits for a replay to end, even in a hidden tab" {
  set_time_limit(12m)
  tab = open_world(seed: 3, size: small_window)
  tab.click("Open the album")
  wait_for_flash(tab)
  tab.click("New exposure")
  tab.click("Replay")
  tab.hide()
  wait(3s)
  tab.show()
  tab.click("Replay")
  expect corner_of(tab) == "No. 1 · 1 flash" and numbers_stored(tab) == []
  expect becomes_true(400ms, () => corner_of(tab) == "No. 2 · 0 flashes")
}

// --- At Keep ---

test "keeping the photograph that's exposing finishes it, and the next bolt is on the next alone (seed 3)" {
  set_time_limit(12m)
  tab = open_world(seed: 3, size: small_window, at: 7s)
  tab.click("Open the album")
  tab.click("Keep")
  wait(frame_time)
  expect caption_of(tab) == "No. 1 · 4 flashes · kept" and is_shown_as_kept(tab)
  tab.click("Later")
  expect caption_of(tab) == "No. 2 · 0 flashes" and not is_shown_as_kept(tab)

  // The bolt is due at 9.63 seconds, which is between these two frames.
  wait(2550ms)
  expect caption_of(tab) == "No. 2 · 0 flashes"
  wait(frame_time)
  expect caption_of(tab) == "No. 2 · 1 flash"
  tab.click("Earlier")
  expect caption_of(tab) == "No. 1 · 4 flashes · kept"
  tab.click("Close")
  tab.click("Replay")
  expect bolt_caption_of(tab) == "Bolt 5 · to the ground · 1 of 974 grains"
}

test "a bolt that strikes in the very frame after Keep is on the next photograph (seed 3)" {
  set_time_limit(12m)
  tab = open_world(seed: 3, size: small_window, at: 9600ms)
  tab.click("Open the album")
  tab.click("Keep")
  wait(frame_time)
  expect caption_of(tab) == "No. 1 · 4 flashes · kept" and corner_of(tab) == "No. 2 · 1 flash"
}

test "a bolt that was counted before Keep still reaches the kept photograph (seed 11)" {
  set_time_limit(12m)
  trunk = first_trunk(seed: 11)
  tab = open_world(seed: 11)
  tab.click("Open the album")
  wait_for_flash(tab)
  tab.set_gpu_drawing(true)
  tab.click("Keep")
  expect becomes_true(400ms, () => is_shown_as_kept(tab))
  expect caption_of(tab) == "No. 1 · 1 flash · kept" and corner_of(tab) == "No. 2 · 0 flashes"
  expect trunk.all(at => is_white(color_in_album(tab, at)))
}

test "pressing Keep twice on the photograph that's exposing finishes it once, and lets it go" {
  set_time_limit(12m)
  tab = open_world(seed: 3, size: small_window)
  if each(false, true) { wait_for_flash(tab) }
  tab.click("Open the album")
  tab.click("Keep")
  tab.click("Keep")
  wait(500ms)
  tab.click("Close")
  expect contents_of(tab) == ([1, 2], [])
}

// --- When the frames that a bolt needs don't come ---

// The album is open, and has just counted the first bolt, which is still on its way to the plate.
fn open_at_first_flash(frames_ago: Int = 0) -> BrowserTab {
  tab = open_world(seed: 3, draws: :no_frames, has_touch_screen: true)
  tab.click("Open the album")
  wait_for_flash(tab)
  wait(frame_time * frames_ago)
  tab.set_gpu_drawing(true)
  tab
}

// How many of ten places on that bolt's main channels are lit on the photograph that's open.
fn places_with_first_bolt(tab: BrowserTab) -> Int {
  trunk = first_trunk(seed: 3)
  trunk.count(at => is_channel(color_in_album(tab, at)))
}

test "a photograph that's kept just after a bolt is stored with it, though the tab is then hidden (seed 3)" {
  set_time_limit(12m)
  tab = open_at_first_flash()
  tab.click("Keep")
  wait(100ms)
  tab.hide()
  wait(3s)
  expect numbers_stored(tab) == [1]
  reloads = each(true, false)
  if reloads { tab.reload() }
  tab.show()
  if reloads { wait_for_eruption(tab) } else { tab.click("Close") }

  // If the storm has gone on, these frames have the flash's peak.
  wait(frame_time * 3)
  tab.click("Open the album")
  wait(frame_time)
  expect caption_of(tab) == "No. 2 · 0 flashes" and places_with_first_bolt(tab) == 0
  tab.click("Earlier")
  expect caption_of(tab) == "No. 1 · 1 flash · kept" and notes_of(tab) == []
  expect places_with_first_bolt(tab) == 10

  tab.set_gpu_drawing(false)
  tab.click("Close")
  expect becomes_true(
    7s,
    () => corner_of(tab) == if reloads { "No. 2 · 4 flashes" } else { "No. 2 · 3 flashes" },
  )
  tab.click("Replay")
  expect bolt_caption_of(tab) == "Bolt 4 · to the ground · 1 of 580 grains"
}

type Holdup = hidden | replaying | one_frame_a_second

test "whatever stops the storm's frames, a photograph that's been finished by hand is stored (seed 3)" {
  set_time_limit(24m)
  (presses, frames, holdup) = each(
    ("Keep", 0, Holdup.hidden),
    ("Keep", 4, Holdup.hidden),
    ("Keep", 1, Holdup.replaying),
    ("Keep", 0, Holdup.one_frame_a_second),
    ("Keep, Keep", 2, Holdup.hidden),
    ("Keep, Keep", 3, Holdup.replaying),
    ("New exposure", 0, Holdup.hidden),
  )
  tab = open_at_first_flash(frames_ago: frames)
  for button in presses.split_text(", ") { tab.click(button) }
  match holdup {
    :hidden => tab.hide()
    :one_frame_a_second => tab.set_frame_rate(1)
    :replaying => {
      tab.click("Close")
      tab.click("Replay")

      // No photograph gains any light once the replay is under way.
      tab.set_gpu_drawing(false)
    }
  }

  wait(3s)
  tab.set_gpu_drawing(false)
  tab.reload()
  tab.show()
  wait_for_eruption(tab)
  expect contents_of(tab) == ([1, 2], if presses == "Keep" { [1] } else { [] })
  open_at(tab, 1)
  expect caption_of(tab).starts_with("No. 1 · 1 flash") and places_with_first_bolt(tab) == 10
}
