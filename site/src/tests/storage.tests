// What's stored, and what comes back. The scripts in test/, at the top, try storage that's slow.
import codec
import random
import test_tabs { BrowserTab, becomes_true, css, role, wait }
import ./helpers/colors { album_canvas, color_of_pixel }
import ./helpers/in_album {
  Seen, as_kept, caption_of, contents_of, finish_lit, finish_photograph, finish_until, from_to,
  is_shown_as_kept, look_at, look_at_shown, look_through, not_stored, notes_of, number_of,
  numbers_finished, open_at, open_previous, press_keep_on, save_shown,
}
import ./helpers/in_replay { progress_of }
import ./helpers/in_storage { made_up_file, made_up_pixels, numbers_stored, stored_bytes }
import ./helpers/png
import ./helpers/world {
  corner_of, frame_time, height, interrupted, open_world, reload_later, size_of,
  skip_to_peak_of_flash, small_window, wait_for_eruption, wait_for_flash, width,
}

with test_tabs

// --- A reload, a later visit or a lost GPU ---

test "a finished photograph is the same after a reload, and gathers no more light" {
  set_time_limit(24m)
  tab = open_world(seed: 3, size: small_window, draws: :all_frames)
  skip_to_peak_of_flash(tab, "No. 1 · 8 flashes")
  tab.set_gpu_drawing(false)
  wait_for_flash(tab)
  expect corner_of(tab) == "No. 2 · 1 flash"
  open_previous(tab)
  pixels = png.pixels_of(save_shown(tab).body)
  expect Set.of(pixels).size > 100

  wait(3s)
  tab.reload()
  wait_for_eruption(tab)
  expect corner_of(tab) == "No. 2 · 0 flashes"
  open_previous(tab)
  expect caption_of(tab) == "No. 1 · 8 flashes"
  file = save_shown(tab)
  expect file.name == "lightning-in-the-ash-1.png" and png.pixels_of(file.body) == pixels

  skip_to_peak_of_flash(tab, "No. 2 · 1 flash")
  expect png.pixels_of(save_shown(tab).body) == pixels

  // The album shows those very colors, too.
  tab.resize(width, height)
  box = tab.bounding_box(css(album_canvas))
  for k in 0..20 {
    (x, y) = (k * 8 + 3, k * 37 % 100)
    scale = box.width / 160
    shown = tab.color_at(css(album_canvas), (F64(x) + 0.5) * scale, (F64(y) + 0.5) * scale)
    expect color_of_pixel(pixels, 160, x, y) == shown
  }

  tab.click("Zoom in")
  expect becomes_true(1s, () => tab.bounding_box(css(album_canvas)).width > box.width * 1.2)
}

test "a finished photograph outlasts a lost GPU, and keeps its size" {
  set_time_limit(12m)
  tab = open_world()
  finish_photograph(tab)
  wait(3s)
  tab.lose_gpu(missing_for: 10s)
  wait(5s)
  expect tab.texts(role(:alert)) == [interrupted]
  tab.resize(200, 400)
  wait_for_eruption(tab)
  expect tab.texts(role(:alert)) == []

  tab.click("Open the album")
  expect caption_of(tab) == "No. 2 · 0 flashes" and size_of(tab, album_canvas) == (200, 400)
  tab.click("Earlier")
  expect caption_of(tab) == "No. 1 · 0 flashes" and size_of(tab, album_canvas) == (480, 300)
}

test "a later visit has the last eleven photographs, and those that were dropped aren't stored" {
  set_time_limit(12m)
  tab = open_world(size: small_window)
  finish_until(tab, 15)
  wait(3s)
  expect numbers_stored(tab) == [4, 5, 6, 7, 8, 9, 10, 11, 12, 13, 14]

  tab.visit("/?seed=7")
  wait_for_eruption(tab)
  expect corner_of(tab) == "No. 15 · 0 flashes"
  expect numbers_finished(tab) == [4, 5, 6, 7, 8, 9, 10, 11, 12, 13, 14]

  finish_photograph(tab)
  expect numbers_finished(tab) == [5, 6, 7, 8, 9, 10, 11, 12, 13, 14, 15]
  expect numbers_stored(tab) == [5, 6, 7, 8, 9, 10, 11, 12, 13, 14, 15]

  // One that's dropped leaves storage even if there's no room for the next.
  tab.set_storage_full(true)
  finish_photograph(tab)
  expect numbers_stored(tab) == [6, 7, 8, 9, 10, 11, 12, 13, 14, 15]
}

test "a photograph that was just finished is stored during a replay" {
  set_time_limit(12m)
  tab = open_world(seed: 3, at: 7s)
  finish_photograph(tab)
  tab.press("r")
  wait(3s)
  expect numbers_stored(tab) == [1] and progress_of(tab) == 60
}

type Happening = finish | finish_unstored | visit | lose_gpu

test "whatever happens to the page, the album has just the photographs that a plain list would" {
  set_time_limit(24m)
  tab = open_world(size: small_window, draws: :all_frames)
  var rng = random.new(each(1, 2)), finished = List<Seen>()
  var happenings = List.filled(14, Happening.finish)
  for _ in 0..2 { happenings.extend([:finish_unstored, :visit, :lose_gpu]) }
  rng.shuffle(edit happenings)
  happenings.push(:visit)
  for happening in happenings {
    tab.resize(150 + rng.below(50), 100 + rng.below(50))
    match happening {
      :finish | :finish_unstored => {
        // Each picture gets a frame of light, so that no two are alike.
        tab.set_storage_full(happening is :finish_unstored)
        tab.set_gpu_drawing(true)
        finish_photograph(tab)
        tab.set_gpu_drawing(false)
        open_previous(tab)
        if finished.size == 11 { _ = finished.remove(0) }
        notes: List<Text> = if happening is :finish { [] } else { [not_stored] }
        finished.push(Seen { ..look_at_shown(tab), notes })
        tab.click("Close")
        continue
      }
      :visit => {
        finished.retain(seen => seen.notes.is_empty())
        tab.visit("/?seed={rng.below(100)}")
      }
      :lose_gpu => tab.lose_gpu(missing_for: 1s * rng.below(5))
    }

    wait_for_eruption(tab)
    highest = finished.map(seen => number_of(seen.caption)).max() else 0
    expect corner_of(tab) == "No. {highest + 1} · 0 flashes"
    expect look_through(tab) == finished
  }
}

// --- Back and Forward, which bring a tab's page back as it was left, as most browsers' do ---

test "Back and Forward are later visits, with every stored photograph and the choices made since" {
  set_time_limit(12m)
  tab = open_world(seed: 3, size: small_window)
  finish_photograph(tab)
  wait(3s)
  tab.visit("/?seed=7")
  wait_for_eruption(tab)
  for _ in 2..=4 { finish_lit(tab) }
  press_keep_on(tab, 3)
  before = look_through(tab)
  wait(3s)

  tab.back()
  wait_for_eruption(tab)
  expect tab.address() == "/?seed=3"
  expect contents_of(tab) == (from_to(1, 5), [3]) and look_through(tab) == before

  finish_lit(tab)
  press_keep_on(tab, 3)
  wait(3s)
  tab.forward()
  for _ in 0..2 {
    wait_for_eruption(tab)
    expect tab.address() == "/?seed=7" and contents_of(tab) == (from_to(1, 6), [])
    after = look_through(tab)
    expect after.all(seen => seen.notes == [])
    expect after[..4].map(seen => seen.file) == before.map(seen => seen.file)
    tab.reload()
  }
}

type Trip = visit | back | forward | reload | hide | lose_gpu

fn take_trip(tab: BrowserTab, trip: Trip, seed: Int) {
  match trip {
    :visit => tab.visit("/?seed={seed}")
    :back => tab.back()
    :forward => tab.forward()
    :reload => tab.reload()
    :hide => {
      tab.hide()
      wait(1m)
      tab.show()
    }
    :lose_gpu => tab.lose_gpu(missing_for: 1s)
  }

  wait_for_eruption(tab)
}

test "however one tab leaves and comes back, a stored photograph only ever goes to make room" {
  set_time_limit(24m)
  tab = open_world(seed: 3, size: small_window)
  var rng = random.new(each(1, 2)), stored = List<(Int, List<u8>)>(), kept = Set<Int>()

  // Back and Forward always have a page to go to. The other trips come anywhere among them.
  var trips: List<Trip> = [:visit, :visit, :back, :back, :forward, :visit, :back, :back, :forward]
  for trip in [Trip.reload, :hide, :lose_gpu, :reload] {
    trips.insert(rng.below(trips.size + 1), trip)
  }

  for step, trip in trips {
    // Each has a frame of light from another moment, so that no two are alike.
    number = step + 1
    wait(frame_time * step)
    finish_lit(tab)
    stored.push((number, stored_bytes(tab, number)))
    if stored.size == 12 {
      _ = stored.remove(stored.find_where(it => not kept.has(it.0)) else panic("few are kept"))
    }

    if rng.chance(0.5) {
      pressed_on = stored[rng.below(stored.size)].0
      press_keep_on(tab, pressed_on)
      if kept.has(pressed_on) { _ = kept.swap_remove(pressed_on) } else { kept.add(pressed_on) }
    }

    take_trip(tab, trip, 10 + step)
    numbers = stored.map(it => it.0)
    expect contents_of(tab) == (numbers + [number + 1], numbers.filter(it => kept.has(it)))
    expect numbers_stored(tab) == numbers and stored.all(it => stored_bytes(tab, it.0) == it.1)
  }
}

// --- The stored files ---

test "a stored file's name says whether it's kept, and a kept one's has its seal" {
  set_time_limit(12m)
  tab = open_world(seed: 3, size: small_window)
  finish_until(tab, 4)
  press_keep_on(tab, 3)
  wait(3s)
  expect tab.stored_file("photograph/1")?.name == "photograph"
  expect tab.stored_file("photograph/3")?.name == "kept {codec.hex(stored_bytes(tab, 3)[..32])}"
}

test "files that aren't marked as kept come back as ordinary photographs, and can be kept" {
  set_time_limit(12m)
  tab = open_world(seed: 3, size: small_window)
  for number in 1..=3 { tab.store_file("photograph/{number}", made_up_file(number)) }
  tab.reload()
  wait_for_eruption(tab)
  expect contents_of(tab) == ([1, 2, 3, 4], [])
  back = look_through(tab)
  for k, seen in back {
    expect seen.caption == "No. {k + 1} · {k + 5} flashes"
    expect png.pixels_of(seen.file.body) == made_up_pixels(k + 1)
  }

  press_keep_on(tab, 2)
  reload_later(tab)
  expect contents_of(tab) == ([1, 2, 3, 4], [2])
  expect look_through(tab) == [back[0], as_kept(back[1]), back[2]]
}

test "a stored photograph that's overwritten with rubbish is left out" {
  set_time_limit(12m)
  tab = open_world(size: small_window)
  finish_until(tab, 4)
  expect numbers_stored(tab) == [1, 2, 3]
  tab.store_file("photograph/2", "rubbish".bytes)
  tab.reload()
  wait_for_eruption(tab)
  expect corner_of(tab) == "No. 4 · 0 flashes" and numbers_finished(tab) == [1, 3]
  wait_for_flash(tab)
}

fn with_bit_flipped(take bytes: List<u8>, at: Int) -> List<u8> {
  bytes[at] ^= 1
  bytes
}

test "however a stored photograph is damaged, it's left out and cleared away" {
  set_time_limit(12m)
  tab = open_world(size: small_window)
  finish_until(tab, 11)
  files = List.filled_by(10, k => stored_bytes(tab, k + 1))
  (size, row) = (files[0].size, 160 * 4)
  flashes_at = (files[2].find_bytes(`"flashes":0`) else panic("the label is in the file")) + 10
  damaged: List<(Int, List<u8>)> = [
    (1, []),
    (2, with_bit_flipped(files[1], 0)),
    (3, with_bit_flipped(files[2], flashes_at)),
    (4, with_bit_flipped(files[3], size / 2)),
    (6, files[5][..size - row]),
    (7, files[6] + List.filled(row, u8(0))),
    (8, files[4]),
    (10, files[9][..32]),
  ]
  for (number, bytes) in damaged { tab.store_file("photograph/{number}", bytes) }

  tab.reload()
  wait_for_eruption(tab)
  expect corner_of(tab) == "No. 10 · 0 flashes"
  expect numbers_finished(tab) == [5, 9] and numbers_stored(tab) == [5, 9]
}

// --- Storage that's full ---

test "when storage is full, the album says which photograph isn't stored, and it can still be saved" {
  set_time_limit(12m)
  tab = open_world(size: small_window)
  finish_photograph(tab)
  wait(3s)
  tab.set_storage_full(true)
  finish_photograph(tab)
  wait(3s)
  expect number_of(corner_of(tab)) == 3
  [first, second] = look_through(tab) else panic("two are finished")
  expect first.notes == [] and second.notes == [not_stored]
  expect second.file.name == "lightning-in-the-ash-2.png"

  tab.reload()
  wait_for_eruption(tab)
  expect corner_of(tab) == "No. 2 · 0 flashes"
  expect look_through(tab) == [first]
}

test "a choice that storage refuses holds for this visit, and the album says that it isn't stored" {
  set_time_limit(12m)
  tab = open_world(seed: 3, size: small_window)
  finish_photograph(tab)
  was_kept = each(false, true)
  if was_kept { press_keep_on(tab, 1) }
  wait(3s)
  before = look_at(tab, 1)
  tab.set_storage_full(true)
  open_at(tab, 1)
  tab.click("Keep")
  expect becomes_true(3s, () => notes_of(tab) == [not_stored])
  expect is_shown_as_kept(tab) == not was_kept

  tab.lose_gpu(missing_for: 1s)
  wait_for_eruption(tab)
  open_at(tab, 1)
  expect is_shown_as_kept(tab) == not was_kept and notes_of(tab) == [not_stored]

  reload_later(tab)
  expect look_at(tab, 1) == before
}

test "keeping a photograph that storage refused stores it after all, if there's room by then" {
  set_time_limit(12m)
  tab = open_world(seed: 3, size: small_window)
  tab.set_storage_full(true)
  finish_photograph(tab)
  before = look_at(tab, 1)
  expect before.notes == [not_stored]
  tab.set_storage_full(false)
  press_keep_on(tab, 1)
  expect look_at(tab, 1) == Seen { ..as_kept(before), notes: [] }
  reload_later(tab)
  expect look_at(tab, 1) == Seen { ..as_kept(before), notes: [] }
}

test "storage never has more kept than can come back, and drops one whose release it refused" {
  set_time_limit(12m)
  tab = open_world(seed: 3, size: small_window)
  for number in 1..=11 { tab.store_file("photograph/{number}", made_up_file(number)) }
  tab.reload()
  wait_for_eruption(tab)
  for number in 1..=10 { press_keep_on(tab, number) }
  tab.set_storage_full(true)
  press_keep_on(tab, 1)
  tab.set_storage_full(false)
  press_keep_on(tab, 11)
  seen = look_at(tab, 11)
  expect seen.caption.ends_with("kept") and seen.notes == [not_stored]

  finish_photograph(tab)
  expect numbers_stored(tab) == from_to(2, 12)
  for _ in 0..2 { press_keep_on(tab, 11) }
  reload_later(tab)
  expect contents_of(tab) == (from_to(2, 13), from_to(2, 11))
}

// --- Two tabs ---

test "with two tabs at work, each photograph that comes back is one of theirs, under its own caption (seeds 1 and 3)" {
  set_time_limit(24m)
  tabs = [open_world(seed: 1, size: small_window), open_world(seed: 3, size: small_window)]
  wait_for_flash(tabs[0])

  // They finish each number at about the same moment, and take turns to go first.
  for number in 1..=3 {
    for tab in [tabs[number % 2], tabs[1 - number % 2]] {
      tab.click("Open the album")
      tab.click("New exposure")
    }

    expect becomes_true(1s, () => tabs.all(tab => number_of(corner_of(tab)) == number + 1))
  }

  theirs = tabs.flat_map(tab => look_through(tab))
  expect theirs.size == 6 and theirs[0].caption != theirs[3].caption
  expect theirs[0].file != theirs[3].file
  tabs[1].close()
  tabs[0].reload()
  wait_for_eruption(tabs[0])
  back = look_through(tabs[0])
  expect back.map(seen => number_of(seen.caption)) == [1, 2, 3]
  expect back.all(seen => theirs.has(seen))
}

test "another tab neither replaces nor drops a kept photograph, even at the same moment" {
  set_time_limit(24m)
  tabs = [open_world(seed: 3, size: small_window), open_world(seed: 1, size: small_window)]
  finish_photograph(tabs[0])
  press_keep_on(tabs[0], 1)
  finish_photograph(tabs[1])
  expect look_at(tabs[1], 1).notes == [not_stored]

  // Both finish a No. 2 in one frame, and one of them keeps it.
  for tab in tabs { tab.click("Open the album") }
  wait_for_flash(tabs[0])
  tabs[0].click("Keep")
  wait(frame_time * each(3, 4))
  tabs[1].click("New exposure")
  expect becomes_true(1s, () => is_shown_as_kept(tabs[0]))
  tabs[0].click("Close")
  both_kept = [look_at(tabs[0], 1), look_at(tabs[0], 2)]
  expect both_kept.all(seen => seen.notes == [])

  press_keep_on(tabs[1], 2)
  expect look_at(tabs[1], 2).notes == [not_stored]
  press_keep_on(tabs[1], 2)
  tabs[0].close()
  finish_until(tabs[1], 14)
  expect contents_of(tabs[1]) == (from_to(3, 14), [])
  reload_later(tabs[1])
  expect contents_of(tabs[1]) == ([1, 2] + from_to(5, 14), [1, 2])
  expect [look_at(tabs[1], 1), look_at(tabs[1], 2)] == both_kept
}

test "two tabs that have the same photograph can both keep it, and either can let it go" {
  set_time_limit(12m)
  first = open_world(seed: 3, size: small_window)
  finish_photograph(first)
  second = open_world(seed: 3, size: small_window)
  for tab in [first, second] {
    press_keep_on(tab, 1)
    expect look_at(tab, 1).notes == []
  }

  press_keep_on(second, 1)
  reload_later(first)
  expect contents_of(first) == ([1, 2], [])
}
