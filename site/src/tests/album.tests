// Which photographs the album has, and how Keep changes that.
import random
import test_tabs { BrowserTab, becomes_true, css, role, wait }
import ./helpers/colors { album_canvas }
import ./helpers/in_album {
  Seen, as_kept, caption_of, contents_of, finish_lit, finish_photograph, finish_until, from_to,
  is_shown_as_kept, look_at, no_room, notes_of, number_of, numbers_finished, open_at, press_keep_on,
}
import ./helpers/in_storage { numbers_stored }
import ./helpers/png
import ./helpers/world {
  corner_of, frame_time, height, open_world, reload_later, small_window, wait_for_eruption,
  wait_for_flash, width,
}

with test_tabs

// --- Leafing through ---

// Drags a finger across the picture, between these shares of its width.
fn swipe(tab: BrowserTab, from: F64, to: F64) {
  box = tab.bounding_box(css(album_canvas))
  tab.finger_down(css(album_canvas), box.width * from, box.height / 3)
  tab.finger_move(css(album_canvas), box.width * to, box.height / 3)
  tab.finger_up()
  wait(frame_time)
}

test "a swipe leafs by one, and New exposure finishes the newest whichever is open" {
  set_time_limit(12m)
  tab = open_world(seed: 3, draws: :no_frames, has_touch_screen: true)
  finish_until(tab, 3)
  tab.click("Open the album")
  for number in [2, 1, 1] {
    swipe(tab, 0.1, 0.9)
    expect number_of(caption_of(tab)) == number
  }

  swipe(tab, 0.9, 0.1)
  expect number_of(caption_of(tab)) == 2

  tab.click("Earlier")
  tab.click("New exposure")
  expect not tab.is_visible(role(:dialog))
  expect becomes_true(1s, () => number_of(corner_of(tab)) == 4)
  expect numbers_finished(tab) == [1, 2, 3]
}

// --- Making room ---

test "the album holds the last twelve photographs" {
  set_time_limit(12m)
  tab = open_world()
  finish_until(tab, 13)
  tab.click("Open the album")
  for _ in 0..11 { tab.click("Earlier") }
  expect number_of(caption_of(tab)) == 2 and tab.is_disabled("Earlier")
}

test "a full album doesn't throw away the photograph that someone is looking at" {
  set_time_limit(12m)
  tab = open_world()
  finish_until(tab, 12)
  tab.click("Open the album")
  for _ in 0..11 { tab.click("Earlier") }

  // This makes the next flash wind the film on.
  tab.resize(width, height + 100)
  wait_for_flash(tab)
  expect number_of(corner_of(tab)) == 13 and number_of(caption_of(tab)) == 1
  tab.click("Save")
  expect becomes_true(1s, () => tab.downloads().size == 1)
  expect tab.downloads()[0].name == "lightning-in-the-ash-1.png"

  // The next oldest went in its place.
  expect numbers_stored(tab) == [1, 3, 4, 5, 6, 7, 8, 9, 10, 11, 12]
  tab.click("Later")
  expect number_of(caption_of(tab)) == 3
  tab.click("Earlier")
  expect number_of(caption_of(tab)) == 1
}

// --- Keep ---

// Keeps No. 2, and winds on to No. 15. It returns No. 2 as it was before it was kept.
fn keep_second_of_fifteen(tab: BrowserTab) -> Seen {
  finish_photograph(tab)
  finish_lit(tab)
  finish_until(tab, 4)
  before = look_at(tab, 2)
  press_keep_on(tab, 2)
  finish_until(tab, 15)
  expect contents_of(tab) == ([2] + from_to(5, 15), [2])
  before
}

test "a kept photograph stays in its place, unchanged, through a reload and a lost GPU" {
  set_time_limit(12m)
  tab = open_world(seed: 3, size: small_window)
  before = keep_second_of_fifteen(tab)
  expect before.file.name == "lightning-in-the-ash-2.png"
  expect Set.of(png.pixels_of(before.file.body)).size > 50
  expect look_at(tab, 2) == as_kept(before)

  reload_later(tab)
  expect contents_of(tab) == ([2] + from_to(5, 15), [2]) and look_at(tab, 2) == as_kept(before)

  tab.lose_gpu(missing_for: 10s)
  wait_for_eruption(tab)
  expect contents_of(tab) == ([2] + from_to(5, 15), [2]) and look_at(tab, 2) == as_kept(before)
}

test "a photograph that's let go is unchanged, outlasts a reload, and then takes its turn by age" {
  set_time_limit(12m)
  tab = open_world(seed: 3, size: small_window)
  before = keep_second_of_fifteen(tab)
  press_keep_on(tab, 2)
  expect contents_of(tab) == ([2] + from_to(5, 15), []) and look_at(tab, 2) == before

  reload_later(tab)
  expect contents_of(tab) == ([2] + from_to(5, 15), []) and look_at(tab, 2) == before
  finish_photograph(tab)
  expect contents_of(tab) == (from_to(5, 16), [])
  expect numbers_stored(tab) == from_to(5, 15)
}

test "with ten kept, an eleventh has to wait, and the film winds on past the one that's open" {
  set_time_limit(12m)
  tab = open_world(seed: 3, size: small_window)
  finish_until(tab, 12)
  tab.click("Open the album")
  tab.click("Earlier")
  for _ in 0..10 {
    tab.click("Earlier")
    expect notes_of(tab) == []
    tab.click("Keep")
  }

  tab.click("Close")
  open_at(tab, 11)
  expect tab.is_disabled("Keep") and notes_of(tab) == [no_room]

  // This makes the next flash wind the film on.
  tab.resize(small_window.0, small_window.1 + 50)
  wait_for_flash(tab)
  expect number_of(caption_of(tab)) == 11
  tab.click("Later")
  expect tab.is_disabled("Keep") and notes_of(tab) == [no_room]
  tab.click("Close")
  expect contents_of(tab) == (from_to(1, 11) + [13], from_to(1, 10))

  press_keep_on(tab, 4)
  press_keep_on(tab, 11)
  finish_photograph(tab)
  expect contents_of(tab) == ([1, 2, 3] + from_to(5, 11) + [13, 14], [1, 2, 3] + from_to(5, 11))
}

test "Keep comes before Save for the keyboard, and Space flips it" {
  set_time_limit(12m)
  tab = open_world(seed: 3, size: small_window)
  finish_photograph(tab)
  open_at(tab, 1)
  tab.focus("Save")
  tab.press("shift+tab")
  for caption in ["No. 1 · 0 flashes · kept", "No. 1 · 0 flashes"] {
    tab.press("space")
    expect caption_of(tab) == caption and tab.is_focused("Keep")
    expect is_shown_as_kept(tab) == caption.ends_with("kept")
  }
}

test "however soon after Keep the GPU is lost, a photograph that was shown as kept is still there" {
  set_time_limit(12m)
  (frames, outcome) = each((0, false), (2, false), (6, true))
  tab = open_world(seed: 3, size: small_window)
  tab.click("Open the album")
  wait_for_flash(tab)
  tab.click("Keep")
  wait(frame_time * frames)
  expect is_shown_as_kept(tab) == outcome
  expect tab.attribute("Keep", "aria-busy") == "{not outcome}"
  tab.lose_gpu(missing_for: 1s)
  wait_for_eruption(tab)
  wait(500ms)
  expect contents_of(tab) == if outcome { ([1, 2], [1]) } else { ([1], []) }
  tab.reload()
  wait_for_eruption(tab)
  expect contents_of(tab) == if outcome { ([1, 2], [1]) } else { ([1], []) }
}

type Deed = finish | press_keep | visit | lose_gpu

test "whatever is kept and let go, the album has just the photographs that a plain list would" {
  set_time_limit(24m)
  tab = open_world(seed: 3, size: small_window)
  var rng = random.new(each(1, 2)), finished = List<Int>(), kept = Set<Int>()
  var deeds = List.filled(14, Deed.finish) + List.filled(24, Deed.press_keep)
  deeds.extend([:visit, :lose_gpu])
  rng.shuffle(edit deeds)
  deeds.push(:visit)
  for deed in deeds {
    exposing = (finished.last() else 0) + 1
    match deed {
      :finish => {
        finish_photograph(tab)
        finished.push(exposing)
      }
      :press_keep => {
        number = finished.get(rng.below(finished.size + 1)) else exposing
        if kept.size == 10 and not kept.has(number) { continue }
        press_keep_on(tab, number)
        if kept.has(number) { _ = kept.swap_remove(number) } else { kept.add(number) }
        if number == exposing {
          expect becomes_true(1s, () => number_of(corner_of(tab)) == exposing + 1)
          finished.push(exposing)
        }
      }
      :visit | :lose_gpu => {
        if deed is :visit {
          tab.visit("/?seed={rng.below(100)}")
        } else {
          tab.lose_gpu(missing_for: 1s)
        }

        wait_for_eruption(tab)
        expect contents_of(tab)
          == (finished + [exposing], finished.filter(number => kept.has(number)))
      }
    }

    if finished.size == 12 {
      _ = finished.remove(
        finished.find_where(number => not kept.has(number)) else panic("ten are kept")
      )
    }

    expect numbers_stored(tab) == finished
  }
}
