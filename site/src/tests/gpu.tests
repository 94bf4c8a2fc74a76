// A GPU that's missing or lost. What a loss does to a photograph or a replay is tested with those.
import shading { vec2 }
import test_tabs { open_tab, role, wait }
import ./helpers/colors { color_at, is_fiery }
import ./helpers/in_album { caption_of }
import ./helpers/in_storage { numbers_stored }
import ./helpers/world {
  corner_of, frame_time, interrupted, open_world, small_window, wait_for_eruption, wait_for_flash,
}

with test_tabs

test "without a GPU, the page says what it needs" {
  tab = open_tab("/")
  expect tab.is_visible("This page needs a browser with WebGPU.")
  wait(1m)
  expect tab.texts(role(:alert)) == ["This page needs a browser with WebGPU."]
}

test "the eruption starts afresh when a lost GPU comes back" {
  set_time_limit(12m)
  tab = open_world(draws: :all_frames)
  tab.click("Open the album")
  tab.lose_gpu(missing_for: 1s)
  expect not tab.is_visible("Open the album")
  wait(2s + frame_time * 4)
  expect is_fiery(color_at(tab, vec2(0, 64))) and tab.is_visible("Open the album")
  expect not tab.is_visible(role(:dialog))
}

test "while the GPU is away, the page doesn't blame the browser" {
  set_time_limit(12m)
  tab = open_world(seed: 3, size: small_window)
  tab.lose_gpu(missing_for: 10s)
  wait(5s)
  expect tab.texts(role(:alert)) == [interrupted]
}

test "however long and however often the GPU is away, the page says so until it's back" {
  set_time_limit(12m)
  tab = open_world(size: small_window)
  for seconds in [0, 1, 4, 13] {
    expect tab.is_visible("Blast") and tab.texts(role(:alert)) == []
    tab.lose_gpu(missing_for: 1s * seconds)
    var away = 0s
    while not tab.is_visible("Blast") {
      expect tab.texts(role(:alert)) == [interrupted] and away < 1s * (seconds + 3)
      wait(500ms)
      away += 500ms
    }
  }

  expect tab.texts(role(:alert)) == []
}

test "a lost GPU forgets New exposure, and only a reload resets the switches (seed 3)" {
  set_time_limit(12m)
  tab = open_world(seed: 3, size: small_window)
  switches = ["Charges", "Thunder"]
  for switch in switches { tab.click(switch) }
  tab.click("Open the album")
  wait_for_flash(tab)
  expect caption_of(tab) == "No. 1 · 1 flash"
  tab.click("New exposure")
  tab.lose_gpu(missing_for: 1s)
  wait(3s)
  expect corner_of(tab) == "No. 1 · 0 flashes" and numbers_stored(tab) == []
  expect switches.all(switch => tab.attribute(switch, "aria-pressed") == "true")

  tab.reload()
  wait_for_eruption(tab)
  expect switches.all(switch => tab.attribute(switch, "aria-pressed") == "false")
}
