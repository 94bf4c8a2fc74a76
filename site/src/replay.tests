import test_tabs { BrowserTab, becomes_true, css, role, wait }
import ./helpers {
  corner_of, frame_time, height, interrupted, open_world, wait_for_eruption, wait_for_flash, width,
}

with test_tabs

const hint =
  "Sweep through the plume to stir it. Press and hold, or use the arrow keys, to steer its updraft."

// The page at `/?seed=3`, this long after it opened. Nothing more is drawn until that's asked for.
fn world_at(time: Duration, size: (Int, Int) = (width, height)) -> BrowserTab {
  tab = open_world(seed: 3, size: size)
  tab.set_gpu_drawing(false)
  wait(time - frame_time * 3)
  tab
}

fn caption_of(tab: BrowserTab) -> List<Text> { tab.texts(css(".player h2")) }

fn figures_of(tab: BrowserTab) -> List<Text> { tab.texts(css(".instruments :is(dd, span)")) }

fn expect_bolt_four(tab: BrowserTab) {
  for (progress, reached) in [(25, 101), (0, 1), (75, 463), (99, 579), (100, 580), (50, 227)] {
    tab.type("Progress", "{progress}")
    expect caption_of(tab) == ["Bolt 4 · to the ground · {reached} of 580 grains"]
    expect figures_of(tab)
      == if progress < 100 {
        ["−155,700", "+93,770", "+61,930", "0", "Field at 100% of breakdown"]
      } else {
        ["−124,135", "+53,760", "+70,375", "0", "Field at 67% of breakdown"]
      }
  }
}

test "Replay waits for the first flash, and then opens the latest bolt, with its own figures" {
  set_time_limit(12m)
  tab = world_at(1s)
  tab.press("r")
  expect tab.is_disabled("Replay") and caption_of(tab) == []
  wait_for_flash(tab)
  expect tab.is_enabled("Replay")

  expect becomes_true(6s, () => corner_of(tab) == "No. 1 · 4 flashes")
  tab.press("r")
  expect caption_of(tab) == ["Bolt 4 · to the ground · 1 of 580 grains"]
  expect_bolt_four(tab)
}

test "a replay says what it is, and puts away the hint and the photograph until it's left" {
  set_time_limit(12m)
  tab = world_at(7s)
  for way_back in ["Replay", "Back to the storm"] {
    tab.click("Replay")
    expect tab.texts(css("header p")) == ["This is a replay. The storm is waiting."]
    expect tab.attribute("Replay", "aria-pressed") == "true"
      and not tab.is_visible("Open the album")

    tab.click(way_back)
    expect tab.texts(css("header p")) == [hint] and caption_of(tab) == []
    expect tab.attribute("Replay", "aria-pressed") == "false" and tab.is_visible("Open the album")
  }
}

test "R does nothing while the album is open, even if nothing there has the focus" {
  set_time_limit(12m)
  tab = world_at(7s)
  tab.click("Open the album")
  tab.press("r")
  tab.click("New exposure")
  expect becomes_true(1s, () => corner_of(tab) == "No. 2 · 0 flashes")

  // This button has the focus as it's disabled.
  tab.click("Open the album")
  tab.click("Earlier")
  wait(frame_time)
  tab.press("r")
  expect caption_of(tab) == [] and tab.is_visible(role(:dialog))

  tab.click("Close")
  tab.press("r")
  expect caption_of(tab) == ["Bolt 4 · to the ground · 1 of 580 grains"]
}

test "the last eight bolts can be leafed through, and each opens at 0 and plays" {
  set_time_limit(12m)
  tab = world_at(22s)
  tab.click("Replay")
  expect caption_of(tab) == ["Bolt 11 · to the ground · 1 of 397 grains"]
  expect tab.is_disabled("Later bolt")

  for _ in 0..5 { tab.click("Earlier bolt") }
  expect caption_of(tab) == ["Bolt 6 · in the cloud · 1 of 716 grains"]
  expect figures_of(tab)[..4] == ["−216,730", "+123,585", "+93,145", "0"]
  tab.type("Progress", "100")
  expect figures_of(tab)[..4] == ["−183,819", "+90,674", "+93,145", "0"]

  for _ in 0..2 { tab.click("Earlier bolt") }
  expect tab.is_disabled("Earlier bolt")
    and tab.value("Progress") == "0"
    and tab.is_visible("Pause")
  expect_bolt_four(tab)
  tab.click("Later bolt")
  expect tab.has_text(css(".player h2"), "Bolt 5 ")
}

test "a replay outlasts a change of window, but a lost GPU ends it and forgets the bolts" {
  set_time_limit(12m)
  tab = world_at(7s)
  tab.press("r")
  for (across, down) in [(390, 800), (800, 390)] {
    tab.resize(across, down)
    wait(frame_time)
    expect_bolt_four(tab)
  }

  tab.lose_gpu(missing_for: 10s)
  wait(5s)
  tab.press("r")
  expect tab.texts(role(:alert)) == [interrupted] and caption_of(tab) == []
  wait_for_eruption(tab)
  expect tab.is_disabled("Replay") and tab.is_visible(hint)

  wait_for_flash(tab)
  tab.click("Replay")
  expect tab.has_text(css(".player h2"), "Bolt 1 ")
  expect tab.is_disabled("Earlier bolt") and tab.is_disabled("Later bolt")
}
