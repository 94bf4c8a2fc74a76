import random
import test_tabs { becomes_true, css, role, wait }
import ./tests/helpers/boxes { expect_to_fit, window_box }
import ./tests/helpers/colors { album_canvas, color_of_pixel }
import ./tests/helpers/in_album {
  Seen, caption_of, finish_photograph, finish_until, look_at_shown, look_through, not_stored,
  number_of, numbers_finished, open_previous, save_shown,
}
import ./tests/helpers/in_storage { numbers_stored, stored_bytes }
import ./tests/helpers/png
import ./tests/helpers/world {
  corner_of, height, interrupted, open_world, size_of, skip_to_peak_of_flash, small_window,
  wait_for_eruption, wait_for_flash, width,
}

with test_tabs

test "a finished photograph is the same after a reload, and gathers no more light" {
  set_time_limit(24m)
  tab = open_world(seed: 3, size: small_window, draws: :all_frames)
  skip_to_peak_of_flash(tab, "No. 1 · 8 flashes")
  tab.set_gpu_drawing(false)
  wait_for_flash(tab)
  expect corner_of(tab) == "No. 2 · 1 flash"
  open_previous(tab)
  pixels = png.pixels_of(save_shown(tab).body)
  expect Set.of(pixels).size > 100

  wait(3s)
  tab.reload()
  wait_for_eruption(tab)
  expect corner_of(tab) == "No. 2 · 0 flashes"
  open_previous(tab)
  expect caption_of(tab) == "No. 1 · 8 flashes"
  file = save_shown(tab)
  expect file.name == "lightning-in-the-ash-1.png" and png.pixels_of(file.body) == pixels

  skip_to_peak_of_flash(tab, "No. 2 · 1 flash")
  expect png.pixels_of(save_shown(tab).body) == pixels

  // The album shows those very colors, too.
  tab.resize(width, height)
  box = tab.bounding_box(css(album_canvas))
  for k in 0..20 {
    (x, y) = (k * 8 + 3, k * 37 % 100)
    scale = box.width / 160
    shown = tab.color_at(css(album_canvas), (F64(x) + 0.5) * scale, (F64(y) + 0.5) * scale)
    expect color_of_pixel(pixels, 160, x, y) == shown
  }

  tab.click("Zoom in")
  expect becomes_true(1s, () => tab.bounding_box(css(album_canvas)).width > box.width * 1.2)
}

test "a finished photograph outlasts a lost GPU, and keeps its size" {
  set_time_limit(12m)
  tab = open_world()
  finish_photograph(tab)
  wait(3s)
  tab.lose_gpu(missing_for: 10s)
  wait(5s)
  expect tab.texts(role(:alert)) == [interrupted]
  tab.resize(200, 400)
  wait_for_eruption(tab)
  expect tab.texts(role(:alert)) == []

  tab.click("Open the album")
  expect caption_of(tab) == "No. 2 · 0 flashes" and size_of(tab, album_canvas) == (200, 400)
  tab.click("Earlier")
  expect caption_of(tab) == "No. 1 · 0 flashes" and size_of(tab, album_canvas) == (480, 300)
}

type Happening = finish | finish_unstored | visit | lose_gpu

test "whatever happens to the page, the album has just the photographs that a plain list would" {
  set_time_limit(24m)
  tab = open_world(size: small_window, draws: :all_frames)
  var rng = random.new(each(1, 2)), finished = List<Seen>()
  var happenings = List.filled(14, Happening.finish)
  for _ in 0..2 { happenings.extend([:finish_unstored, :visit, :lose_gpu]) }
  rng.shuffle(edit happenings)
  happenings.push(:visit)
  for happening in happenings {
    tab.resize(150 + rng.below(50), 100 + rng.below(50))
    match happening {
      :finish | :finish_unstored => {
        // Each picture gets a frame of light, so that no two are alike.
        tab.set_storage_full(happening is :finish_unstored)
        tab.set_gpu_drawing(true)
        finish_photograph(tab)
        tab.set_gpu_drawing(false)
        open_previous(tab)
        if finished.size == 11 { _ = finished.remove(0) }
        notes: List<Text> = if happening is :finish { [] } else { [not_stored] }
        finished.push(Seen { ..look_at_shown(tab), notes })
        tab.click("Close")
        continue
      }
      :visit => {
        finished.retain(seen => seen.notes.is_empty())
        tab.visit("/?seed={rng.below(100)}")
      }
      :lose_gpu => tab.lose_gpu(missing_for: 1s * rng.below(5))
    }

    wait_for_eruption(tab)
    highest = finished.map(seen => number_of(seen.caption)).max() else 0
    expect corner_of(tab) == "No. {highest + 1} · 0 flashes"
    expect look_through(tab) == finished
  }
}

test "a later visit has the last eleven photographs, and those that were dropped aren't stored" {
  set_time_limit(12m)
  tab = open_world(size: small_window)
  finish_until(tab, 15)
  wait(3s)
  expect numbers_stored(tab) == [4, 5, 6, 7, 8, 9, 10, 11, 12, 13, 14]

  tab.visit("/?seed=7")
  wait_for_eruption(tab)
  expect corner_of(tab) == "No. 15 · 0 flashes"
  expect numbers_finished(tab) == [4, 5, 6, 7, 8, 9, 10, 11, 12, 13, 14]

  finish_photograph(tab)
  expect numbers_finished(tab) == [5, 6, 7, 8, 9, 10, 11, 12, 13, 14, 15]
  expect numbers_stored(tab) == [5, 6, 7, 8, 9, 10, 11, 12, 13, 14, 15]

  // One that's dropped leaves storage even if there's no room for the next.
  tab.set_storage_full(true)
  finish_photograph(tab)
  expect numbers_stored(tab) == [6, 7, 8, 9, 10, 11, 12, 13, 14, 15]
}

test "when storage is full, the album says which photograph isn't stored, and it can still be saved" {
  set_time_limit(12m)
  tab = open_world(size: small_window)
  finish_photograph(tab)
  wait(3s)
  tab.set_storage_full(true)
  finish_photograph(tab)
  wait(3s)
  expect number_of(corner_of(tab)) == 3
  [first, second] = look_through(tab) else panic("two are finished")
  expect first.notes == [] and second.notes == [not_stored]
  expect second.file.name == "lightning-in-the-ash-2.png"

  tab.reload()
  wait_for_eruption(tab)
  expect corner_of(tab) == "No. 2 · 0 flashes"
  expect look_through(tab) == [first]
}

test "a stored photograph that's overwritten with rubbish is left out" {
  set_time_limit(12m)
  tab = open_world(size: small_window)
  finish_until(tab, 4)
  expect numbers_stored(tab) == [1, 2, 3]
  tab.store_file("photograph/2", "rubbish".bytes)
  tab.reload()
  wait_for_eruption(tab)
  expect corner_of(tab) == "No. 4 · 0 flashes" and numbers_finished(tab) == [1, 3]
  wait_for_flash(tab)
}

fn with_bit_flipped(take bytes: List<u8>, at: Int) -> List<u8> {
  bytes[at] ^= 1
  bytes
}

test "however a stored photograph is damaged, it's left out and cleared away" {
  set_time_limit(12m)
  tab = open_world(size: small_window)
  finish_until(tab, 11)
  files = List.filled_by(10, k => stored_bytes(tab, k + 1))
  (size, row) = (files[0].size, 160 * 4)
  flashes_at = (files[2].find_bytes(`"flashes":0`) else panic("the label is in the file")) + 10
  damaged: List<(Int, List<u8>)> = [
    (1, []),
    (2, with_bit_flipped(files[1], 0)),
    (3, with_bit_flipped(files[2], flashes_at)),
    (4, with_bit_flipped(files[3], size / 2)),
    (6, files[5][..size - row]),
    (7, files[6] + List.filled(row, u8(0))),
    (8, files[4]),
    (10, files[9][..32]),
  ]
  for (number, bytes) in damaged { tab.store_file("photograph/{number}", bytes) }

  tab.reload()
  wait_for_eruption(tab)
  expect corner_of(tab) == "No. 10 · 0 flashes"
  expect numbers_finished(tab) == [5, 9] and numbers_stored(tab) == [5, 9]
}

test "with two tabs at work, each photograph that comes back is one of theirs, under its own caption" {
  set_time_limit(24m)
  tabs = [open_world(seed: 1, size: small_window), open_world(seed: 3, size: small_window)]
  wait_for_flash(tabs[0])

  // They finish each number at about the same moment, and take turns to go first.
  for number in 1..=3 {
    for tab in [tabs[number % 2], tabs[1 - number % 2]] {
      tab.click("Open the album")
      tab.click("New exposure")
    }

    expect becomes_true(1s, () => tabs.all(tab => number_of(corner_of(tab)) == number + 1))
  }

  theirs = tabs.flat_map(tab => look_through(tab))
  expect theirs.size == 6 and theirs[0].caption != theirs[3].caption
  expect theirs[0].file != theirs[3].file
  tabs[1].close()
  tabs[0].reload()
  wait_for_eruption(tabs[0])
  back = look_through(tabs[0])
  expect back.map(seen => number_of(seen.caption)) == [1, 2, 3]
  expect back.all(seen => theirs.has(seen))
}

test "nothing overlaps or leaves the window, whatever its shape and the photograph's" {
  set_time_limit(12m)
  tab = open_world(size: each((width, height), (150, 400)))
  for (across, down) in [(360, 720), (568, 320), (720, 360), (844, 300), (768, 1024), (1280, 600)] {
    tab.resize(across, down)
    boxes = tab.bounding_boxes(css("main > header, .controls, .instruments, .print"))
    expect_to_fit(boxes, window_box(across, down))
  }
}

test "an upright photograph keeps clear of the buttons once the phone is turned" {
  set_time_limit(12m)
  tab = open_world(size: (360, 720))
  tab.resize(720, 360)
  expect not tab.bounding_box(css(".print")).overlaps(tab.bounding_box("Thunder"))
}
