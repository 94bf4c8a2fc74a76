// Replaying a bolt.
import shading { direction, vec2 }
import test_tabs { BrowserTab, TestColor, becomes_true, css, role, wait }
import ../storm/land
import ../storm/storm { Recording, Speck }
import ./helpers/colors {
  color_at, color_in_album, color_in_file, colors_at, is_channel, is_fiery, is_white,
  places_all_over,
}
import ./helpers/in_album { caption_of, save_and_close_tab }
import ./helpers/in_replay { bolt_caption_of, is_replaying, latest_bolt_of, progress_of }
import ./helpers/in_storage { numbers_stored }
import ./helpers/png
import ./helpers/twins { first_trunk, places_only_on, trunk_of, twin_recordings }
import ./helpers/world {
  corner_of, draw_frame, figures_of, frame_time, interrupted, open_world, wait_for_eruption,
  wait_for_flash,
}

with test_tabs

const hint =
  "Sweep through the plume to stir it. Press and hold, or use the arrow keys, to steer its updraft."

fn expect_bolt_four(tab: BrowserTab) {
  for (progress, reached) in [(25, 101), (0, 1), (75, 463), (99, 579), (100, 580), (50, 227)] {
    tab.type("Progress", "{progress}")
    expect bolt_caption_of(tab) == "Bolt 4 · to the ground · {reached} of 580 grains"
    expect figures_of(tab)
      == if progress < 100 {
        ["−155,700", "+93,770", "+61,930", "0", "Field at 100% of breakdown"]
      } else {
        ["−124,135", "+53,760", "+70,375", "0", "Field at 67% of breakdown"]
      }
  }
}

// --- Opening and leaving ---

test "Replay waits for the first flash, and then opens the latest bolt, with its own figures (seed 3)" {
  set_time_limit(12m)
  tab = open_world(seed: 3, at: 1s)
  tab.press("r")
  expect tab.is_disabled("Replay") and not is_replaying(tab)
  wait_for_flash(tab)
  expect tab.is_enabled("Replay")

  expect becomes_true(6s, () => corner_of(tab) == "No. 1 · 4 flashes")
  tab.press("r")
  expect bolt_caption_of(tab) == "Bolt 4 · to the ground · 1 of 580 grains"
  expect_bolt_four(tab)
}

test "a replay says what it is, and puts away the hint and the photograph until it's left" {
  set_time_limit(12m)
  tab = open_world(seed: 3, at: 7s)
  for way_back in ["Replay", "Back to the storm"] {
    tab.click("Replay")
    expect tab.texts(css("header p")) == ["This is a replay. The storm is waiting."]
    expect tab.attribute("Replay", "aria-pressed") == "true"
      and not tab.is_visible("Open the album")

    tab.click(way_back)
    expect tab.texts(css("header p")) == [hint] and not is_replaying(tab)
    expect tab.attribute("Replay", "aria-pressed") == "false" and tab.is_visible("Open the album")
  }
}

test "R does nothing while the album is open, even if nothing there has the focus (seed 3)" {
  set_time_limit(12m)
  tab = open_world(seed: 3, at: 7s)
  tab.click("Open the album")
  tab.press("r")
  tab.click("New exposure")
  expect becomes_true(1s, () => corner_of(tab) == "No. 2 · 0 flashes")

  // This button has the focus as it's disabled.
  tab.click("Open the album")
  tab.click("Earlier")
  wait(frame_time)
  tab.press("r")
  expect not is_replaying(tab) and tab.is_visible(role(:dialog))

  tab.click("Close")
  tab.press("r")
  expect bolt_caption_of(tab) == "Bolt 4 · to the ground · 1 of 580 grains"
}

test "the last eight bolts can be leafed through, and each opens at 0 and plays (seed 3)" {
  set_time_limit(12m)
  tab = open_world(seed: 3, at: 22s)
  tab.click("Replay")
  expect bolt_caption_of(tab) == "Bolt 11 · to the ground · 1 of 397 grains"
  expect tab.is_disabled("Later bolt")

  for _ in 0..5 { tab.click("Earlier bolt") }
  expect bolt_caption_of(tab) == "Bolt 6 · in the cloud · 1 of 716 grains"
  expect figures_of(tab)[..4] == ["−216,730", "+123,585", "+93,145", "0"]
  tab.type("Progress", "100")
  expect figures_of(tab)[..4] == ["−183,819", "+90,674", "+93,145", "0"]

  for _ in 0..2 { tab.click("Earlier bolt") }
  expect tab.is_disabled("Earlier bolt")
    and tab.value("Progress") == "0"
    and tab.is_visible("Pause")
  expect_bolt_four(tab)
  tab.click("Later bolt")
  expect bolt_caption_of(tab).starts_with("Bolt 5 ")
}

test "a replay outlasts a change of window, but a lost GPU ends it and forgets the bolts (seed 3)" {
  set_time_limit(12m)
  tab = open_world(seed: 3, at: 7s)
  tab.press("r")
  for (across, down) in [(390, 800), (800, 390)] {
    tab.resize(across, down)
    wait(frame_time)
    expect_bolt_four(tab)
  }

  tab.lose_gpu(missing_for: 10s)
  wait(5s)
  tab.press("r")
  expect tab.texts(role(:alert)) == [interrupted] and not is_replaying(tab)
  wait_for_eruption(tab)
  expect tab.is_disabled("Replay") and tab.is_visible(hint)

  wait_for_flash(tab)
  tab.click("Replay")
  expect bolt_caption_of(tab).starts_with("Bolt 1 ")
  expect tab.is_disabled("Earlier bolt") and tab.is_disabled("Later bolt")
}

// --- Playing ---

test "a bolt plays in five seconds, and Space pauses it, resumes it and starts it again" {
  set_time_limit(12m)
  tab = open_world(seed: 3, at: 7s)

  // This leaves the focus on a button, which Space mustn't press.
  tab.click("Replay")
  wait(2500ms)
  expect progress_of(tab) == 50 and tab.is_visible("Pause")
  tab.key_down("space")
  tab.key_repeat("space")
  tab.key_up("space")
  wait(1s)
  expect progress_of(tab) == 50 and tab.is_visible("Play")

  tab.press("space")
  wait(2450ms)
  expect progress_of(tab) == 99
  wait(1s)
  expect progress_of(tab) == 100 and tab.is_visible("Play")

  tab.click("Play")
  wait(500ms)
  expect progress_of(tab) == 10
  tab.press("space")
  wait(500ms)
  expect progress_of(tab) == 10

  // The pointer has rested long enough for a tooltip, and one Escape is still enough.
  tab.press("escape")
  expect not is_replaying(tab)
}

test "Left and Right move the slider by one and pause, wherever the focus is (seed 3)" {
  set_time_limit(12m)
  tab = open_world(seed: 3, at: 7s)
  tab.press("r")
  wait(1s)
  tab.press("right")
  wait(1s)
  expect progress_of(tab) == 21

  tab.press_in("Progress", "left")
  expect progress_of(tab) == 20
  tab.key_down("left")
  tab.key_repeat("left")
  tab.key_up("left")
  expect progress_of(tab) == 18

  tab.press("space")
  tab.type("Progress", "100")
  tab.press("right")
  wait(1s)
  expect progress_of(tab) == 100

  // This button has the focus as it's disabled.
  for _ in 0..3 { tab.click("Earlier bolt") }
  tab.press("left")
  wait(1s)
  expect progress_of(tab) == 0
  tab.press("escape")
  expect not is_replaying(tab)
}

test "with reduced motion, each bolt waits at 0 for Play" {
  set_time_limit(12m)
  tab = open_world(seed: 3, at: 7s)
  tab.set_reduced_motion(true)
  tab.press("r")
  wait(10s)
  expect progress_of(tab) == 0
  tab.click("Play")
  wait(1s)
  expect progress_of(tab) == 20
  tab.click("Earlier bolt")
  wait(1s)
  expect progress_of(tab) == 0
}

// --- The scene ---

fn show(tab: BrowserTab, progress: Int) {
  tab.type("Progress", "{progress}")
  draw_frame(tab)
}

fn has_ring(tab: BrowserTab) -> Bool {
  around = List.filled_by(6, k => vec2(-18.7, 31.6) + direction(F32(k)) * 2.4)
  colors_at(tab, around).all(color => color.g > color.r + 40 and color.g > color.b + 30)
}

test "a replay marks the start and the grains reached, and at 100 the bolt blazes in their place (seed 3)" {
  set_time_limit(12m)
  strike = twin_recordings(4)[3].strike
  (trunk, foot) = (trunk_of(strike), vec2(-5.8, land.surface_y(-5.8) - 0.2))
  (early, late) = (strike.grains_reached(50), strike.grains_reached(75))
  clear_of_early = late.filter(at => early.all(other => (at - other).length() > 2))
  ahead = List.filled_by(12, k => clear_of_early[k * clear_of_early.size / 12])
  behind = early.filter(at => (at - strike.jumps[0].from).length() > 4)[..12]
  beside = vec2(-12, 25)

  tab = open_world(seed: 3, at: 7s)
  tab.press("r")
  show(tab, 50)
  halfway = colors_at(tab, trunk + ahead + behind + [beside])
  expect has_ring(tab) and colors_at(tab, behind).all(is_white)
  expect not colors_at(tab, ahead).any(is_white)

  show(tab, 75)
  expect colors_at(tab, ahead).all(is_white) and color_at(tab, foot).b < 120
  show(tab, 90)

  // The channel is about a pixel wide, so it may fall to either side.
  expect colors_at(tab, [foot, foot + vec2(0.3, 0), foot - vec2(0.3, 0)])
    .any(color => color.b > 200)
  unlit = color_at(tab, beside)

  show(tab, 100)
  blazing = colors_at(tab, trunk + [beside])
  expect not has_ring(tab) and colors_at(tab, behind).count(is_white) < behind.size
  expect blazing.count(is_white) >= 7 and color_at(tab, beside).b > unlit.b + 60
  wait(3s)
  draw_frame(tab)
  expect colors_at(tab, trunk + [beside]) == blazing

  tab.set_reduced_motion(true)
  draw_frame(tab)
  expect colors_at(tab, trunk).count(is_white) >= 5 and color_at(tab, beside).b < unlit.b + 60

  show(tab, 50)
  expect colors_at(tab, trunk + ahead + behind + [beside]) == halfway
}

fn is_blue(color: TestColor) -> Bool { color.b > 150 and color.b > color.r + 60 }

fn shows_charge(tab: BrowserTab, speck: Speck) -> Bool {
  color = color_at(tab, speck.grain.at)
  if speck.charge > 0 { is_fiery(color) } else { is_blue(color) }
}

test "a replay's map shows the charges that the bolt found, and at 100 those that it left (seed 3)" {
  set_time_limit(12m)
  Recording { strike, before, after } = twin_recordings(4)[3]
  specks = before.snapshot.specks

  // These grains are strongly charged, and no other charged grain is drawn over them.
  lone = specks.filter(
    speck => speck.charge.abs() > 110
      and specks.count(
        other => other.charge != 0 and (other.grain.at - speck.grain.at).length() < 1.2
      ) == 1
  )
  struck = lone.filter(speck => strike.grains_reached(99).has(speck.grain.at))
  spared = lone.filter(
    speck => after.snapshot.specks.has(speck) and (speck.grain.at - vec2(-15, 22)).length() < 14
  )
  expect struck.any(speck => speck.charge > 0) and struck.any(speck => speck.charge < 0)
  expect struck.size >= 8 and spared.size >= 8

  tab = open_world(seed: 3, at: 7s)
  tab.press("r")
  tab.press("c")
  wait(300ms)
  show(tab, 99)
  expect struck.count(speck => shows_charge(tab, speck)) >= struck.size - 1

  // The air glows violet where it's about to break down.
  stressed = List.filled_by(10, k => vec2(F32(k) * 0.6 - 27, 35))
  glow = colors_at(tab, stressed).sum(color => color.b)
  contours = List.filled_by(20, k => vec2(-50, 44 + F32(k) * 0.7))
  earlier = colors_at(tab, contours)

  show(tab, 100)
  expect struck.count(speck => shows_charge(tab, speck)) <= 1
  expect spared.count(speck => shows_charge(tab, speck)) >= spared.size * 3 / 4
  expect colors_at(tab, stressed).sum(color => color.b) < glow - 30 * stressed.size
  later = colors_at(tab, contours)
  expect List.filled_by(20, k => earlier[k].b - later[k].b).any(faded => faded > 20)
}

test "Save picture gives the scene as it's shown, with no other bolt, and leaves the album alone (seed 3)" {
  set_time_limit(12m)
  strikes = twin_recordings(4).map(recording => recording.strike)
  others =
    List.filled_by(3, k => places_only_on(strikes, k)).flat_map(own => own).filter(at => at.y < 55)
  places = trunk_of(strikes[3]) + places_all_over()
  tab = open_world(seed: 3, at: 7s)
  tab.press("r")
  for earlier, progress in [100, 50] {
    show(tab, progress)
    shown = colors_at(tab, places)
    tab.set_gpu_drawing(true)
    tab.click("Save picture")

    // Whatever is done next, the file is of what was showing.
    if progress == 50 { tab.press("escape") }
    draw_frame(tab)
    expect becomes_true(2s, () => tab.downloads().size > earlier)
    file = tab.downloads()[earlier]
    expect file.name == "lightning-in-the-ash-bolt-4.png"
    expect (file.body.be32(16), file.body.be32(20)) == (some(u32(480)), some(u32(300)))

    pixels = png.pixels_of(file.body)
    expect places.map(at => color_in_file(pixels, at)) == shown
    if progress == 100 {
      expect shown.count(is_white) >= 7
      expect others.size > 10 and not others.any(at => is_white(color_in_file(pixels, at)))

      // The second picture has the map as well as the marks.
      tab.press("c")
      wait(300ms)
    }
  }

  tab.click("Open the album")
  expect caption_of(tab) == "No. 1 · 4 flashes"
  expect tab.is_disabled("Earlier") and tab.is_disabled("Later") and numbers_stored(tab) == []
}

// --- The live storm waits ---

fn next_bolt_of(tab: BrowserTab) -> List<Text> {
  wait_for_flash(tab)
  latest_bolt_of(tab)
}

fn sweep(tab: BrowserTab) {
  for k in 0..10 {
    tab.point_at(css("#world"), F64(180 + k * 12), 140)
    wait(frame_time)
  }
}

test "after a minute of meddling in a replay, the storm goes on as if it had never stopped (seed 3)" {
  set_time_limit(24m)
  tab = open_world(seed: 3, at: 7s)
  tab.press("r")
  for key in ["left", "right", "up", "down"] {
    tab.click("Earlier bolt")
    sweep(tab)
    tab.pointer_down()
    sweep(tab)
    tab.pointer_up()
    tab.key_down(key)
    tab.press("b")
    expect tab.is_disabled("Blast")
    wait(7s)
    tab.click("Later bolt")
    wait(7s)
    if key != "down" { tab.key_up(key) }
  }

  // The pointer leaves the scene, and one arrow is still held.
  tab.hover("Thunder")
  tab.press("escape")
  expect corner_of(tab) == "No. 1 · 4 flashes" and tab.is_enabled("Blast")
  wait(2600ms)
  expect corner_of(tab) == "No. 1 · 4 flashes"
  wait(frame_time)
  expect corner_of(tab) == "No. 1 · 5 flashes"

  tab.press("r")
  tab.type("Progress", "100")
  expect bolt_caption_of(tab) == "Bolt 5 · to the ground · 974 of 974 grains"
  expect figures_of(tab)[..4] == ["−169,440", "+85,970", "+83,470", "0"]
}

test "a pointer that has moved during a replay makes no gust, however short the replay (seed 3)" {
  set_time_limit(12m)
  tab = open_world(seed: 3, at: 7s)
  tab.point_at(css("#world"), 180, 140)
  for (x, length) in [(300.0, 500ms), (200.0, 0ms)] {
    wait(frame_time * 2)
    tab.press("r")
    tab.point_at(css("#world"), x, 140)
    wait(length)
    tab.press("r")
  }

  expect next_bolt_of(tab)[1..4] == ["−169,440", "+85,970", "+83,470"]
}

test "a blast and a held arrow go on after a replay just as they would have, and so does Blast's rest (seed 3)" {
  set_time_limit(12m)
  bolts = [false, true].map(replays => {
    tab = open_world(seed: 3, at: 3s)
    tab.key_down("up")
    wait(frame_time * 2)
    tab.press("b")
    for rest in [200ms, 3700ms] {
      if replays {
        tab.press("r")
        wait(5s)
        tab.press("r")
      }

      wait(rest)
      expect tab.is_disabled("Blast")
    }

    wait(100ms)
    expect tab.is_enabled("Blast")
    bolt = next_bolt_of(tab)
    tab.close()
    bolt
  })

  expect bolts[0] == bolts[1]
}

test "a flash that's under way waits for a replay, and its photograph is just as it would have been (seed 3)" {
  set_time_limit(24m)
  trunk = first_trunk(seed: 3)
  beside = trunk[0] + vec2(6, -6)
  photographs = [false, true].map(replays => {
    tab = open_world(seed: 3, at: 1s)
    wait_for_flash(tab)
    if replays {
      tab.press("r")
      wait(2500ms)
      draw_frame(tab)
      wait(2500ms)
      draw_frame(tab)
      expect progress_of(tab) == 100
      tab.press("escape")
    }

    draw_frame(tab)
    unlit = color_at(tab, beside)
    wait(150ms)
    draw_frame(tab)
    expect color_at(tab, beside).b > unlit.b + 60

    // The next bolt comes soon after this.
    wait(350ms)
    expect corner_of(tab) == "No. 1 · 1 flash"

    tab.click("Open the album")
    draw_frame(tab)
    expect trunk.all(at => is_channel(color_in_album(tab, at)))
    save_and_close_tab(tab)
  })

  expect photographs[0] == photographs[1]
}
