// The instruments, and the buttons along the top.
import test_tabs { css, wait }
import ./helpers/in_replay { latest_bolt_of }
import ./helpers/twins { twin_storm }
import ./helpers/world { number_in, open_world, skip_to_peak_of_flash }

with test_tabs

test "the instruments show the storm's own charges, and keep up with them" {
  set_time_limit(12m)
  tab = open_world()
  wait(1s)
  expect tab.texts(css(".instruments dt"))
    == ["Small grains", "Large grains", "Ground", "Total charge"]
  [small, large, ground, total] = tab.texts(css(".instruments dd")).map(text => number_in(text))
    else panic("there are four figures")
  expect small < 0 and large > 0 and total == 0

  var twin = twin_storm()
  readings = List.filled_by(75, _ => {
    _ = twin.step()
    twin.reading()
  })

  shown = readings[45..].first_where(
    reading => (reading.small_grains, reading.large_grains, reading.ground)
      == (small, large, ground)
  ) else panic("the figures aren't from the last half second")
  expect tab.is_visible("Field at {shown.strongest_field.floor().to_fixed(0)}% of breakdown")
}

test "B sets off a blast, and does nothing while Blast rests (seed 3)" {
  set_time_limit(12m)
  tab = open_world(seed: 3, at: 3s, draws: :no_frames)
  tab.press("b")
  wait(2s)
  if each(false, true) { tab.press("b") }
  wait(5s)
  expect latest_bolt_of(tab)[..4]
    == ["Bolt 6 · to the ground · 564 of 564 grains", "−168,615", "+81,360", "+87,255"]
}

test "thunder is off until it's asked for, and the storm goes on as it's switched on and off" {
  set_time_limit(12m)
  tab = open_world(draws: :all_frames)
  expect tab.attribute("Thunder", "aria-pressed") == "false"
  tab.click("Thunder")
  skip_to_peak_of_flash(tab, "No. 1 · 1 flash")
  expect tab.attribute("Thunder", "aria-pressed") == "true"

  // The claim in speaker.stet says that this silences the clap that's on its way.
  tab.click("Thunder")
  expect tab.attribute("Thunder", "aria-pressed") == "false"
  tab.click("Thunder")
  skip_to_peak_of_flash(tab, "No. 1 · 2 flashes")
}

test "a key that's held down flips its switch just once" {
  set_time_limit(12m)
  tab = open_world()
  for (key, button) in [("c", "Charges"), ("t", "Thunder")] {
    tab.key_down(key)
    for _ in 0..3 {
      tab.key_repeat(key)
      expect tab.attribute(button, "aria-pressed") == "true"
    }

    tab.key_up(key)
    tab.press(key)
    expect tab.attribute(button, "aria-pressed") == "false"
  }
}
