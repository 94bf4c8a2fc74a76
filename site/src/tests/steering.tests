// Stirring and steering the plume, by the pointer, by touch and by the arrow keys.
import random
import shading { vec2 }
import test_tabs { BrowserTab, TestColor, css, wait }
import ../storm/storm { Storm }
import ../storm/updraft { Hand }
import ./helpers/colors { color_at, colors_along, pixel_of }
import ./helpers/in_replay { latest_bolt_of, usual_bolt_four }
import ./helpers/twins { twin_held_at, twin_of_open_world }
import ./helpers/world { frame_time, number_in, open_world, skip_through, width }

with test_tabs

fn is_open_sky(color: TestColor) -> Bool { color.b > color.r + 25 and color.r < 70 }

// The least stirring soon changes the charges, so these figures tell one storm from another.
fn is_a_second_ahead_of(tab: BrowserTab, take twin: Storm) -> Bool {
  figures = tab.texts(css(".instruments dd")).map(text => number_in(text))
  for step in 0..66 {
    _ = twin.step()
    reading = twin.reading()
    if step > 40 and figures == [reading.small_grains, reading.large_grains, reading.ground, 0] {
      return true
    }
  }

  false
}

test "a sweep of the pointer pulls a streamer of ash out of the plume (seed 1)" {
  set_time_limit(12m)
  tab = open_world(draws: :all_frames)

  // A falling grain may twinkle at any one place, so this looks at several.
  (from, to) = (vec2(24, 54), vec2(32, 54))
  expect colors_along(tab, from, to, 8).count(is_open_sky) >= 6
  skip_through(tab, () => {
    for k in 0..24 {
      (x, y) = pixel_of(vec2(F32(k) * 2 - 8, 54))
      tab.point_at(css("#world"), x, y)
      wait(frame_time)
    }
  })

  expect colors_along(tab, from, to, 8).count(is_open_sky) == 0
}

test "holding the pointer bends the plume toward it (seed 1)" {
  set_time_limit(12m)
  tab = open_world(draws: :all_frames)
  (near_hand, far_side) = (vec2(55, 48), vec2(-55, 55))
  expect is_open_sky(color_at(tab, near_hand))

  (x, y) = pixel_of(vec2(70, 52))
  tab.point_at(css("#world"), x, y)
  tab.pointer_down()
  skip_through(tab, () => wait(500ms))
  expect colors_along(tab, vec2(58, 44), vec2(58, 54), 25).any(wisp => wisp.r > wisp.b)

  skip_through(tab, () => wait(5s))
  expect not is_open_sky(color_at(tab, near_hand)) and is_open_sky(color_at(tab, far_side))
}

test "a second finger that brushes the screen doesn't take the updraft from the first" {
  set_time_limit(12m)
  tab = open_world()
  tab.finger_down(css("#world"), 330, 150)
  if each(false, true) {
    tab.finger_down(css("#world"), 100, 150, finger: 2)
    tab.finger_up(finger: 2)
  }

  wait(1s)
  expect is_a_second_ahead_of(tab, twin_held_at(330, 150))
}

test "whatever the mouse and other fingers do, the storm follows the finger that holds it" {
  set_time_limit(12m)
  tab = open_world()
  tab.finger_down(css("#world"), 330, 150)
  var rng = random.new(1), down = Set<Int>()
  for _ in 0..20 {
    (finger, x) = (2 + rng.below(3), F64(10 + rng.below(width - 20)))
    if rng.chance(0.2) {
      tab.point_at(css("#world"), x, 140)
    } else if not down.has(finger) {
      tab.finger_down(css("#world"), x, 140, finger: finger)
      down.add(finger)
    } else if rng.chance(0.5) {
      tab.finger_move(css("#world"), x, 140, finger: finger)
    } else {
      tab.finger_up(finger: finger)
      _ = down.swap_remove(finger)
    }

    wait(frame_time)
  }

  expect is_a_second_ahead_of(tab, twin_held_at(330, 150))
}

test "holding an arrow key bends the plume that way (seed 1)" {
  set_time_limit(12m)
  tab = open_world(draws: :all_frames)
  (near_hand, far_side) = (vec2(80, 26), vec2(-80, 26))
  expect is_open_sky(color_at(tab, near_hand))

  tab.key_down("right")
  skip_through(tab, () => wait(6s))
  expect not is_open_sky(color_at(tab, near_hand)) and is_open_sky(color_at(tab, far_side))
}

test "each arrow key does just what dragging the pointer would, until it or the window is left" {
  set_time_limit(12m)
  (key, stride) =
    each(("left", vec2(-3, 0)), ("right", vec2(3, 0)), ("up", vec2(0, -3)), ("down", vec2(0, 3)))
  tab = open_world()
  var twin = twin_of_open_world()
  tab.key_down(key)
  twin.point(Hand { at: vec2(0, 24), is_pressed: true }, 0.05)
  for frame in 1..=5 {
    wait(frame_time)
    twin.point(Hand { at: vec2(0, 24) + stride * F32(frame), is_pressed: true }, 0.05)
    for _ in 0..3 { _ = twin.step() }
  }

  if key == "down" {
    tab.hide()
    tab.show()
  } else {
    tab.key_up(key)
  }

  twin.point(none, 0.05)
  wait(1s)
  expect is_a_second_ahead_of(tab, twin)
}

test "an arrow key steers under Shift, but not under Control or Alt (seed 3)" {
  set_time_limit(12m)
  modifier = each("ctrl", "alt", "shift")
  tab = open_world(seed: 3, at: 1s, draws: :no_frames)
  for key in [modifier, "right"] { tab.key_down(key) }
  wait(5s)
  for key in ["right", modifier] { tab.key_up(key) }
  if modifier == "shift" {
    expect latest_bolt_of(tab)[0] == "Bolt 4 · in the cloud · 257 of 257 grains"
  } else {
    expect latest_bolt_of(tab) == usual_bolt_four
  }
}
