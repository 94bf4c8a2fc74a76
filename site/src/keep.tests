import random
import test_tabs { BrowserTab, becomes_true, css, wait }
import ./tests/helpers/boxes { expect_to_fit, window_box }
import ./tests/helpers/colors { color_in_album, is_channel, is_white }
import ./tests/helpers/in_album {
  Seen, as_kept, caption_of, contents_of, finish_lit, finish_photograph, finish_until, from_to,
  is_shown_as_kept, look_at, look_through, no_room, not_stored, notes_of, number_of, open_at,
  press_keep_on,
}
import ./tests/helpers/in_replay { bolt_caption_of }
import ./tests/helpers/in_storage { made_up_file, made_up_pixels, numbers_stored }
import ./tests/helpers/png
import ./tests/helpers/twins { first_trunk }
import ./tests/helpers/world {
  corner_of, frame_time, open_world, reload_later, small_window, wait_for_eruption, wait_for_flash,
}

with test_tabs

// The ticket's second case. It returns No. 2 as it was before it was kept.
fn keep_second_of_fifteen(tab: BrowserTab) -> Seen {
  finish_photograph(tab)
  finish_lit(tab)
  finish_until(tab, 4)
  before = look_at(tab, 2)
  press_keep_on(tab, 2)
  finish_until(tab, 15)
  expect contents_of(tab) == ([2] + from_to(5, 15), [2])
  before
}

test "a kept photograph stays in its place, unchanged, through a reload and a lost GPU" {
  set_time_limit(12m)
  tab = open_world(seed: 3, size: small_window)
  before = keep_second_of_fifteen(tab)
  expect before.file.name == "lightning-in-the-ash-2.png"
  expect Set.of(png.pixels_of(before.file.body)).size > 50
  expect look_at(tab, 2) == as_kept(before)

  reload_later(tab)
  expect contents_of(tab) == ([2] + from_to(5, 15), [2]) and look_at(tab, 2) == as_kept(before)

  tab.lose_gpu(missing_for: 10s)
  wait_for_eruption(tab)
  expect contents_of(tab) == ([2] + from_to(5, 15), [2]) and look_at(tab, 2) == as_kept(before)
}

test "a photograph that's let go is unchanged, outlasts a reload, and then takes its turn by age" {
  set_time_limit(12m)
  tab = open_world(seed: 3, size: small_window)
  before = keep_second_of_fifteen(tab)
  press_keep_on(tab, 2)
  expect contents_of(tab) == ([2] + from_to(5, 15), []) and look_at(tab, 2) == before

  reload_later(tab)
  expect contents_of(tab) == ([2] + from_to(5, 15), []) and look_at(tab, 2) == before
  finish_photograph(tab)
  expect contents_of(tab) == (from_to(5, 16), [])
  expect numbers_stored(tab) == from_to(5, 15)
}

test "with ten kept, an eleventh has to wait, and the film winds on past the one that's open" {
  set_time_limit(12m)
  tab = open_world(seed: 3, size: small_window)
  finish_until(tab, 12)
  tab.click("Open the album")
  tab.click("Earlier")
  for _ in 0..10 {
    tab.click("Earlier")
    expect notes_of(tab) == []
    tab.click("Keep")
  }

  tab.click("Close")
  open_at(tab, 11)
  expect tab.is_disabled("Keep") and notes_of(tab) == [no_room]

  // This makes the next flash wind the film on.
  tab.resize(small_window.0, small_window.1 + 50)
  wait_for_flash(tab)
  expect number_of(caption_of(tab)) == 11
  tab.click("Later")
  expect tab.is_disabled("Keep") and notes_of(tab) == [no_room]
  tab.click("Close")
  expect contents_of(tab) == (from_to(1, 11) + [13], from_to(1, 10))

  press_keep_on(tab, 4)
  press_keep_on(tab, 11)
  finish_photograph(tab)
  expect contents_of(tab) == ([1, 2, 3] + from_to(5, 11) + [13, 14], [1, 2, 3] + from_to(5, 11))
}

test "Keep comes before Save for the keyboard, and Space flips it" {
  set_time_limit(12m)
  tab = open_world(seed: 3, size: small_window)
  finish_photograph(tab)
  open_at(tab, 1)
  tab.focus("Save")
  tab.press("shift+tab")
  for caption in ["No. 1 · 0 flashes · kept", "No. 1 · 0 flashes"] {
    tab.press("space")
    expect caption_of(tab) == caption and tab.is_focused("Keep")
    expect is_shown_as_kept(tab) == caption.ends_with("kept")
  }
}

test "keeping the photograph that's exposing finishes it, and the next bolt is on the next alone" {
  set_time_limit(12m)
  tab = open_world(seed: 3, size: small_window, at: 7s)
  tab.click("Open the album")
  tab.click("Keep")
  wait(frame_time)
  expect caption_of(tab) == "No. 1 · 4 flashes · kept" and is_shown_as_kept(tab)
  tab.click("Later")
  expect caption_of(tab) == "No. 2 · 0 flashes" and not is_shown_as_kept(tab)

  // The bolt is due at 9.63 seconds, which is between these two frames.
  wait(2550ms)
  expect caption_of(tab) == "No. 2 · 0 flashes"
  wait(frame_time)
  expect caption_of(tab) == "No. 2 · 1 flash"
  tab.click("Earlier")
  expect caption_of(tab) == "No. 1 · 4 flashes · kept"
  tab.click("Close")
  tab.click("Replay")
  expect bolt_caption_of(tab) == "Bolt 5 · to the ground · 1 of 974 grains"
}

test "a bolt that strikes in the very frame after Keep is on the next photograph" {
  set_time_limit(12m)
  tab = open_world(seed: 3, size: small_window, at: 9600ms)
  tab.click("Open the album")
  tab.click("Keep")
  wait(frame_time)
  expect caption_of(tab) == "No. 1 · 4 flashes · kept" and corner_of(tab) == "No. 2 · 1 flash"
}

test "a bolt that was counted before Keep still reaches the kept photograph" {
  set_time_limit(12m)
  trunk = first_trunk(seed: 11)
  tab = open_world(seed: 11)
  tab.click("Open the album")
  wait_for_flash(tab)
  tab.set_gpu_drawing(true)
  tab.click("Keep")
  expect becomes_true(400ms, () => is_shown_as_kept(tab))
  expect caption_of(tab) == "No. 1 · 1 flash · kept" and corner_of(tab) == "No. 2 · 0 flashes"
  expect trunk.all(at => is_white(color_in_album(tab, at)))
}

// The album is open, and has just counted the first bolt, which is still on its way to the plate.
fn open_at_first_flash(frames_ago: Int = 0) -> BrowserTab {
  tab = open_world(seed: 3, draws: :no_frames, has_touch_screen: true)
  tab.click("Open the album")
  wait_for_flash(tab)
  wait(frame_time * frames_ago)
  tab.set_gpu_drawing(true)
  tab
}

// How many of ten places on that bolt's main channels are lit on the photograph that's open.
fn places_with_first_bolt(tab: BrowserTab) -> Int {
  trunk = first_trunk(seed: 3)
  trunk.count(at => is_channel(color_in_album(tab, at)))
}

test "a photograph that's kept just after a bolt is stored with it, though the tab is then hidden" {
  set_time_limit(12m)
  tab = open_at_first_flash()
  tab.click("Keep")
  wait(100ms)
  tab.hide()
  wait(3s)
  expect numbers_stored(tab) == [1]
  reloads = each(true, false)
  if reloads { tab.reload() }
  tab.show()
  if reloads { wait_for_eruption(tab) } else { tab.click("Close") }

  // If the storm has gone on, these frames have the flash's peak.
  wait(frame_time * 3)
  tab.click("Open the album")
  wait(frame_time)
  expect caption_of(tab) == "No. 2 · 0 flashes" and places_with_first_bolt(tab) == 0
  tab.click("Earlier")
  expect caption_of(tab) == "No. 1 · 1 flash · kept" and notes_of(tab) == []
  expect places_with_first_bolt(tab) == 10

  tab.set_gpu_drawing(false)
  tab.click("Close")
  expect becomes_true(
    7s,
    () => corner_of(tab) == if reloads { "No. 2 · 4 flashes" } else { "No. 2 · 3 flashes" },
  )
  tab.click("Replay")
  expect bolt_caption_of(tab) == "Bolt 4 · to the ground · 1 of 580 grains"
}

type Holdup = hidden | replaying | one_frame_a_second

test "whatever stops the storm's frames, a photograph that's been finished by hand is stored" {
  set_time_limit(24m)
  (presses, frames, holdup) = each(
    ("Keep", 0, Holdup.hidden),
    ("Keep", 4, Holdup.hidden),
    ("Keep", 1, Holdup.replaying),
    ("Keep", 0, Holdup.one_frame_a_second),
    ("Keep, Keep", 2, Holdup.hidden),
    ("Keep, Keep", 3, Holdup.replaying),
    ("New exposure", 0, Holdup.hidden),
  )
  tab = open_at_first_flash(frames_ago: frames)
  for button in presses.split_text(", ") { tab.click(button) }
  match holdup {
    :hidden => tab.hide()
    :one_frame_a_second => tab.set_frame_rate(1)
    :replaying => {
      tab.click("Close")
      tab.click("Replay")

      // No photograph gains any light once the replay is under way.
      tab.set_gpu_drawing(false)
    }
  }

  wait(3s)
  tab.set_gpu_drawing(false)
  tab.reload()
  tab.show()
  wait_for_eruption(tab)
  expect contents_of(tab) == ([1, 2], if presses == "Keep" { [1] } else { [] })
  open_at(tab, 1)
  expect caption_of(tab).starts_with("No. 1 · 1 flash") and places_with_first_bolt(tab) == 10
}

test "New exposure still waits for a replay to end, even in a hidden tab" {
  set_time_limit(12m)
  tab = open_world(seed: 3, size: small_window)
  tab.click("Open the album")
  wait_for_flash(tab)
  tab.click("New exposure")
  tab.click("Replay")
  tab.hide()
  wait(3s)
  tab.show()
  tab.click("Replay")
  expect corner_of(tab) == "No. 1 · 1 flash" and numbers_stored(tab) == []
  expect becomes_true(400ms, () => corner_of(tab) == "No. 2 · 0 flashes")
}

test "pressing Keep twice on the photograph that's exposing finishes it once, and lets it go" {
  set_time_limit(12m)
  tab = open_world(seed: 3, size: small_window)
  if each(false, true) { wait_for_flash(tab) }
  tab.click("Open the album")
  tab.click("Keep")
  tab.click("Keep")
  wait(500ms)
  tab.click("Close")
  expect contents_of(tab) == ([1, 2], [])
}

test "however soon after Keep the GPU is lost, a photograph that was shown as kept is still there" {
  set_time_limit(12m)
  (frames, outcome) = each((0, false), (2, false), (6, true))
  tab = open_world(seed: 3, size: small_window)
  tab.click("Open the album")
  wait_for_flash(tab)
  tab.click("Keep")
  wait(frame_time * frames)
  expect is_shown_as_kept(tab) == outcome
  expect tab.attribute("Keep", "aria-busy") == "{not outcome}"
  tab.lose_gpu(missing_for: 1s)
  wait_for_eruption(tab)
  wait(500ms)
  expect contents_of(tab) == if outcome { ([1, 2], [1]) } else { ([1], []) }
  tab.reload()
  wait_for_eruption(tab)
  expect contents_of(tab) == if outcome { ([1, 2], [1]) } else { ([1], []) }
}

test "a choice that storage refuses holds for this visit, and the album says that it isn't stored" {
  set_time_limit(12m)
  tab = open_world(seed: 3, size: small_window)
  finish_photograph(tab)
  was_kept = each(false, true)
  if was_kept { press_keep_on(tab, 1) }
  wait(3s)
  before = look_at(tab, 1)
  tab.set_storage_full(true)
  open_at(tab, 1)
  tab.click("Keep")
  expect becomes_true(3s, () => notes_of(tab) == [not_stored])
  expect is_shown_as_kept(tab) == not was_kept

  tab.lose_gpu(missing_for: 1s)
  wait_for_eruption(tab)
  open_at(tab, 1)
  expect is_shown_as_kept(tab) == not was_kept and notes_of(tab) == [not_stored]

  reload_later(tab)
  expect look_at(tab, 1) == before
}

test "keeping a photograph that storage refused stores it after all, if there's room by then" {
  set_time_limit(12m)
  tab = open_world(seed: 3, size: small_window)
  tab.set_storage_full(true)
  finish_photograph(tab)
  before = look_at(tab, 1)
  expect before.notes == [not_stored]
  tab.set_storage_full(false)
  press_keep_on(tab, 1)
  expect look_at(tab, 1) == Seen { ..as_kept(before), notes: [] }
  reload_later(tab)
  expect look_at(tab, 1) == Seen { ..as_kept(before), notes: [] }
}

test "photographs from before there was a Keep come back as ordinary ones, and can be kept" {
  set_time_limit(12m)
  tab = open_world(seed: 3, size: small_window)
  for number in 1..=3 { tab.store_file("photograph/{number}", made_up_file(number)) }
  tab.reload()
  wait_for_eruption(tab)
  expect contents_of(tab) == ([1, 2, 3, 4], [])
  back = look_through(tab)
  for k, seen in back {
    expect seen.caption == "No. {k + 1} · {k + 5} flashes"
    expect png.pixels_of(seen.file.body) == made_up_pixels(k + 1)
  }

  press_keep_on(tab, 2)
  reload_later(tab)
  expect contents_of(tab) == ([1, 2, 3, 4], [2])
  expect look_through(tab) == [back[0], as_kept(back[1]), back[2]]
}

type Deed = finish | press_keep | visit | lose_gpu

test "whatever is kept and let go, the album has just the photographs that a plain list would" {
  set_time_limit(24m)
  tab = open_world(seed: 3, size: small_window)
  var rng = random.new(each(1, 2)), finished = List<Int>(), kept = Set<Int>()
  var deeds = List.filled(14, Deed.finish) + List.filled(24, Deed.press_keep)
  deeds.extend([:visit, :lose_gpu])
  rng.shuffle(edit deeds)
  deeds.push(:visit)
  for deed in deeds {
    exposing = (finished.last() else 0) + 1
    match deed {
      :finish => {
        finish_photograph(tab)
        finished.push(exposing)
      }
      :press_keep => {
        number = finished.get(rng.below(finished.size + 1)) else exposing
        if kept.size == 10 and not kept.has(number) { continue }
        press_keep_on(tab, number)
        if kept.has(number) { _ = kept.swap_remove(number) } else { kept.add(number) }
        if number == exposing {
          expect becomes_true(1s, () => number_of(corner_of(tab)) == exposing + 1)
          finished.push(exposing)
        }
      }
      :visit | :lose_gpu => {
        if deed is :visit {
          tab.visit("/?seed={rng.below(100)}")
        } else {
          tab.lose_gpu(missing_for: 1s)
        }

        wait_for_eruption(tab)
        expect contents_of(tab)
          == (finished + [exposing], finished.filter(number => kept.has(number)))
      }
    }

    if finished.size == 12 {
      _ = finished.remove(
        finished.find_where(number => not kept.has(number)) else panic("ten are kept")
      )
    }

    expect numbers_stored(tab) == finished
  }
}

test "another tab neither replaces nor drops a kept photograph, even at the same moment" {
  set_time_limit(24m)
  tabs = [open_world(seed: 3, size: small_window), open_world(seed: 1, size: small_window)]
  finish_photograph(tabs[0])
  press_keep_on(tabs[0], 1)
  finish_photograph(tabs[1])
  expect look_at(tabs[1], 1).notes == [not_stored]

  // Both finish a No. 2 in one frame, and one of them keeps it.
  for tab in tabs { tab.click("Open the album") }
  wait_for_flash(tabs[0])
  tabs[0].click("Keep")
  wait(frame_time * each(3, 4))
  tabs[1].click("New exposure")
  expect becomes_true(1s, () => is_shown_as_kept(tabs[0]))
  tabs[0].click("Close")
  favorites = [look_at(tabs[0], 1), look_at(tabs[0], 2)]
  expect favorites.all(seen => seen.notes == [])

  press_keep_on(tabs[1], 2)
  expect look_at(tabs[1], 2).notes == [not_stored]
  press_keep_on(tabs[1], 2)
  tabs[0].close()
  finish_until(tabs[1], 14)
  expect contents_of(tabs[1]) == (from_to(3, 14), [])
  reload_later(tabs[1])
  expect contents_of(tabs[1]) == ([1, 2] + from_to(5, 14), [1, 2])
  expect [look_at(tabs[1], 1), look_at(tabs[1], 2)] == favorites
}

test "two tabs that have the same photograph can both keep it, and either can let it go" {
  set_time_limit(12m)
  first = open_world(seed: 3, size: small_window)
  finish_photograph(first)
  second = open_world(seed: 3, size: small_window)
  for tab in [first, second] {
    press_keep_on(tab, 1)
    expect look_at(tab, 1).notes == []
  }

  press_keep_on(second, 1)
  reload_later(first)
  expect contents_of(first) == ([1, 2], [])
}

test "storage never has more kept than can come back, and drops one whose release it refused" {
  set_time_limit(12m)
  tab = open_world(seed: 3, size: small_window)
  for number in 1..=11 { tab.store_file("photograph/{number}", made_up_file(number)) }
  tab.reload()
  wait_for_eruption(tab)
  for number in 1..=10 { press_keep_on(tab, number) }
  tab.set_storage_full(true)
  press_keep_on(tab, 1)
  tab.set_storage_full(false)
  press_keep_on(tab, 11)
  seen = look_at(tab, 11)
  expect seen.caption.ends_with("kept") and seen.notes == [not_stored]

  finish_photograph(tab)
  expect numbers_stored(tab) == from_to(2, 12)
  for _ in 0..2 { press_keep_on(tab, 11) }
  reload_later(tab)
  expect contents_of(tab) == (from_to(2, 13), from_to(2, 11))
}

fn expect_album_to_fit(tab: BrowserTab, window: (Int, Int)) {
  dialog = tab.bounding_box(css(".album"))
  expect_to_fit([dialog], window_box(window.0, window.1))

  // The buttons that zoom lie on the picture.
  boxes = tab.bounding_boxes(css(".album :is(figure, p, h2, label, .row > button)"))
  expect_to_fit(boxes, dialog)
  expect tab.bounding_box("Zoom in").x >= boxes[0].x
}

const phones = [(390, 800), (800, 390), (320, 568), (568, 320), (667, 375), (844, 300)]

test "on a phone, either way up, a tap keeps a photograph or lets it go, and the album fits" {
  set_time_limit(12m)
  size = each((390, 800), (800, 390), (320, 568))
  tab = open_world(seed: 3, size: size, draws: :no_frames, has_touch_screen: true)
  finish_photograph(tab)
  open_at(tab, 1)
  for window in phones {
    tab.resize(window.0, window.1)
    place = tab.bounding_box("Keep")
    for is_kept in [true, false] {
      tab.tap("Keep")
      expect is_shown_as_kept(tab) == is_kept and tab.bounding_box("Keep") == place
      expect_album_to_fit(tab, window)
    }
  }
}

test "the album still fits a phone with a long number and both of its notes" {
  set_time_limit(12m)
  size = each((195, 400), (400, 195))
  tab = open_world(seed: 3, size: size, draws: :no_frames, has_touch_screen: true)
  for number in 101..=110 { tab.store_file("photograph/{number}", made_up_file(number)) }
  tab.reload()
  wait_for_eruption(tab)
  tab.resize(800, 600)
  for number in 101..=110 { press_keep_on(tab, number) }
  tab.set_storage_full(true)
  finish_photograph(tab)
  open_at(tab, 111)
  expect notes_of(tab) == [not_stored, no_room]
  for window in phones {
    tab.resize(window.0, window.1)
    expect_album_to_fit(tab, window)
    tab.tap("Earlier")
    expect_album_to_fit(tab, window)
    tab.tap("Later")
  }
}
