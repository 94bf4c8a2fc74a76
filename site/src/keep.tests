import test_tabs { BrowserTab, becomes_true, css, wait }
import ./tests/helpers/boxes { expect_to_fit, window_box }
import ./tests/helpers/in_album {
  Seen, as_kept, contents_of, finish_photograph, finish_until, from_to, is_shown_as_kept, look_at,
  look_through, no_room, not_stored, notes_of, open_at, press_keep_on,
}
import ./tests/helpers/in_storage { made_up_file, made_up_pixels, numbers_stored }
import ./tests/helpers/png
import ./tests/helpers/world {
  frame_time, open_world, reload_later, small_window, wait_for_eruption, wait_for_flash,
}

with test_tabs

test "a choice that storage refuses holds for this visit, and the album says that it isn't stored" {
  set_time_limit(12m)
  tab = open_world(seed: 3, size: small_window)
  finish_photograph(tab)
  was_kept = each(false, true)
  if was_kept { press_keep_on(tab, 1) }
  wait(3s)
  before = look_at(tab, 1)
  tab.set_storage_full(true)
  open_at(tab, 1)
  tab.click("Keep")
  expect becomes_true(3s, () => notes_of(tab) == [not_stored])
  expect is_shown_as_kept(tab) == not was_kept

  tab.lose_gpu(missing_for: 1s)
  wait_for_eruption(tab)
  open_at(tab, 1)
  expect is_shown_as_kept(tab) == not was_kept and notes_of(tab) == [not_stored]

  reload_later(tab)
  expect look_at(tab, 1) == before
}

test "keeping a photograph that storage refused stores it after all, if there's room by then" {
  set_time_limit(12m)
  tab = open_world(seed: 3, size: small_window)
  tab.set_storage_full(true)
  finish_photograph(tab)
  before = look_at(tab, 1)
  expect before.notes == [not_stored]
  tab.set_storage_full(false)
  press_keep_on(tab, 1)
  expect look_at(tab, 1) == Seen { ..as_kept(before), notes: [] }
  reload_later(tab)
  expect look_at(tab, 1) == Seen { ..as_kept(before), notes: [] }
}

test "photographs from before there was a Keep come back as ordinary ones, and can be kept" {
  set_time_limit(12m)
  tab = open_world(seed: 3, size: small_window)
  for number in 1..=3 { tab.store_file("photograph/{number}", made_up_file(number)) }
  tab.reload()
  wait_for_eruption(tab)
  expect contents_of(tab) == ([1, 2, 3, 4], [])
  back = look_through(tab)
  for k, seen in back {
    expect seen.caption == "No. {k + 1} · {k + 5} flashes"
    expect png.pixels_of(seen.file.body) == made_up_pixels(k + 1)
  }

  press_keep_on(tab, 2)
  reload_later(tab)
  expect contents_of(tab) == ([1, 2, 3, 4], [2])
  expect look_through(tab) == [back[0], as_kept(back[1]), back[2]]
}

test "another tab neither replaces nor drops a kept photograph, even at the same moment" {
  set_time_limit(24m)
  tabs = [open_world(seed: 3, size: small_window), open_world(seed: 1, size: small_window)]
  finish_photograph(tabs[0])
  press_keep_on(tabs[0], 1)
  finish_photograph(tabs[1])
  expect look_at(tabs[1], 1).notes == [not_stored]

  // Both finish a No. 2 in one frame, and one of them keeps it.
  for tab in tabs { tab.click("Open the album") }
  wait_for_flash(tabs[0])
  tabs[0].click("Keep")
  wait(frame_time * each(3, 4))
  tabs[1].click("New exposure")
  expect becomes_true(1s, () => is_shown_as_kept(tabs[0]))
  tabs[0].click("Close")
  favorites = [look_at(tabs[0], 1), look_at(tabs[0], 2)]
  expect favorites.all(seen => seen.notes == [])

  press_keep_on(tabs[1], 2)
  expect look_at(tabs[1], 2).notes == [not_stored]
  press_keep_on(tabs[1], 2)
  tabs[0].close()
  finish_until(tabs[1], 14)
  expect contents_of(tabs[1]) == (from_to(3, 14), [])
  reload_later(tabs[1])
  expect contents_of(tabs[1]) == ([1, 2] + from_to(5, 14), [1, 2])
  expect [look_at(tabs[1], 1), look_at(tabs[1], 2)] == favorites
}

test "two tabs that have the same photograph can both keep it, and either can let it go" {
  set_time_limit(12m)
  first = open_world(seed: 3, size: small_window)
  finish_photograph(first)
  second = open_world(seed: 3, size: small_window)
  for tab in [first, second] {
    press_keep_on(tab, 1)
    expect look_at(tab, 1).notes == []
  }

  press_keep_on(second, 1)
  reload_later(first)
  expect contents_of(first) == ([1, 2], [])
}

test "storage never has more kept than can come back, and drops one whose release it refused" {
  set_time_limit(12m)
  tab = open_world(seed: 3, size: small_window)
  for number in 1..=11 { tab.store_file("photograph/{number}", made_up_file(number)) }
  tab.reload()
  wait_for_eruption(tab)
  for number in 1..=10 { press_keep_on(tab, number) }
  tab.set_storage_full(true)
  press_keep_on(tab, 1)
  tab.set_storage_full(false)
  press_keep_on(tab, 11)
  seen = look_at(tab, 11)
  expect seen.caption.ends_with("kept") and seen.notes == [not_stored]

  finish_photograph(tab)
  expect numbers_stored(tab) == from_to(2, 12)
  for _ in 0..2 { press_keep_on(tab, 11) }
  reload_later(tab)
  expect contents_of(tab) == (from_to(2, 13), from_to(2, 11))
}

fn expect_album_to_fit(tab: BrowserTab, window: (Int, Int)) {
  dialog = tab.bounding_box(css(".album"))
  expect_to_fit([dialog], window_box(window.0, window.1))

  // The buttons that zoom lie on the picture.
  boxes = tab.bounding_boxes(css(".album :is(figure, p, h2, label, .row > button)"))
  expect_to_fit(boxes, dialog)
  expect tab.bounding_box("Zoom in").x >= boxes[0].x
}

const phones = [(390, 800), (800, 390), (320, 568), (568, 320), (667, 375), (844, 300)]

test "on a phone, either way up, a tap keeps a photograph or lets it go, and the album fits" {
  set_time_limit(12m)
  size = each((390, 800), (800, 390), (320, 568))
  tab = open_world(seed: 3, size: size, draws: :no_frames, has_touch_screen: true)
  finish_photograph(tab)
  open_at(tab, 1)
  for window in phones {
    tab.resize(window.0, window.1)
    place = tab.bounding_box("Keep")
    for is_kept in [true, false] {
      tab.tap("Keep")
      expect is_shown_as_kept(tab) == is_kept and tab.bounding_box("Keep") == place
      expect_album_to_fit(tab, window)
    }
  }
}

test "the album still fits a phone with a long number and both of its notes" {
  set_time_limit(12m)
  size = each((195, 400), (400, 195))
  tab = open_world(seed: 3, size: size, draws: :no_frames, has_touch_screen: true)
  for number in 101..=110 { tab.store_file("photograph/{number}", made_up_file(number)) }
  tab.reload()
  wait_for_eruption(tab)
  tab.resize(800, 600)
  for number in 101..=110 { press_keep_on(tab, number) }
  tab.set_storage_full(true)
  finish_photograph(tab)
  open_at(tab, 111)
  expect notes_of(tab) == [not_stored, no_room]
  for window in phones {
    tab.resize(window.0, window.1)
    expect_album_to_fit(tab, window)
    tab.tap("Earlier")
    expect_album_to_fit(tab, window)
    tab.tap("Later")
  }
}
