import test_tabs { BrowserTab, css }
import ./tests/helpers/boxes { expect_to_fit, window_box }
import ./tests/helpers/in_album {
  finish_photograph, is_shown_as_kept, no_room, not_stored, notes_of, open_at, press_keep_on,
}
import ./tests/helpers/in_storage { made_up_file }
import ./tests/helpers/world { open_world, wait_for_eruption }

with test_tabs

fn expect_album_to_fit(tab: BrowserTab, window: (Int, Int)) {
  dialog = tab.bounding_box(css(".album"))
  expect_to_fit([dialog], window_box(window.0, window.1))

  // The buttons that zoom lie on the picture.
  boxes = tab.bounding_boxes(css(".album :is(figure, p, h2, label, .row > button)"))
  expect_to_fit(boxes, dialog)
  expect tab.bounding_box("Zoom in").x >= boxes[0].x
}

const phones = [(390, 800), (800, 390), (320, 568), (568, 320), (667, 375), (844, 300)]

test "on a phone, either way up, a tap keeps a photograph or lets it go, and the album fits" {
  set_time_limit(12m)
  size = each((390, 800), (800, 390), (320, 568))
  tab = open_world(seed: 3, size: size, draws: :no_frames, has_touch_screen: true)
  finish_photograph(tab)
  open_at(tab, 1)
  for window in phones {
    tab.resize(window.0, window.1)
    place = tab.bounding_box("Keep")
    for is_kept in [true, false] {
      tab.tap("Keep")
      expect is_shown_as_kept(tab) == is_kept and tab.bounding_box("Keep") == place
      expect_album_to_fit(tab, window)
    }
  }
}

test "the album still fits a phone with a long number and both of its notes" {
  set_time_limit(12m)
  size = each((195, 400), (400, 195))
  tab = open_world(seed: 3, size: size, draws: :no_frames, has_touch_screen: true)
  for number in 101..=110 { tab.store_file("photograph/{number}", made_up_file(number)) }
  tab.reload()
  wait_for_eruption(tab)
  tab.resize(800, 600)
  for number in 101..=110 { press_keep_on(tab, number) }
  tab.set_storage_full(true)
  finish_photograph(tab)
  open_at(tab, 111)
  expect notes_of(tab) == [not_stored, no_room]
  for window in phones {
    tab.resize(window.0, window.1)
    expect_album_to_fit(tab, window)
    tab.tap("Earlier")
    expect_album_to_fit(tab, window)
    tab.tap("Later")
  }
}
