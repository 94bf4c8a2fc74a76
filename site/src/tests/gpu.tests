// A GPU that's missing or lost. What a loss does to a photograph or a replay is tested with those.
import shading { vec2 }
import test_tabs { open_tab, role, wait }
import ./helpers/colors { color_at, is_fiery }
import ./helpers/world { frame_time, interrupted, open_world, small_window }

with test_tabs

test "without a GPU, the page says what it needs" {
  tab = open_tab("/")
  expect tab.is_visible("This page needs a browser with WebGPU.")
  wait(1m)
  expect tab.texts(role(:alert)) == ["This page needs a browser with WebGPU."]
}

test "the eruption starts afresh when a lost GPU comes back" {
  set_time_limit(12m)
  tab = open_world(draws: :all_frames)
  tab.click("Open the album")
  tab.lose_gpu(missing_for: 1s)
  expect not tab.is_visible("Open the album")
  wait(2s + frame_time * 4)
  expect is_fiery(color_at(tab, vec2(0, 64))) and tab.is_visible("Open the album")
  expect not tab.is_visible(role(:dialog))
}

test "while the GPU is away, the page doesn't blame the browser" {
  set_time_limit(12m)
  tab = open_world(seed: 3, size: small_window)
  tab.lose_gpu(missing_for: 10s)
  wait(5s)
  expect tab.texts(role(:alert)) == [interrupted]
}

test "however long and however often the GPU is away, the page says so until it's back" {
  set_time_limit(12m)
  tab = open_world(size: small_window)
  for seconds in [0, 1, 4, 13] {
    expect tab.is_visible("Blast") and tab.texts(role(:alert)) == []
    tab.lose_gpu(missing_for: 1s * seconds)
    var away = 0s
    while not tab.is_visible("Blast") {
      expect tab.texts(role(:alert)) == [interrupted] and away < 1s * (seconds + 3)
      wait(500ms)
      away += 500ms
    }
  }

  expect tab.texts(role(:alert)) == []
}
