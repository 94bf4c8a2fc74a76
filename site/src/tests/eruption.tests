// Which eruption an address gives, and how fast it runs.
import test_tabs { role, wait }
import ./helpers/in_replay { latest_bolt_of, usual_bolt_four }
import ./helpers/world { corner_of, open_world, wait_for_eruption, wait_for_flash }

with test_tabs

test "a seed is taken modulo 2^32 (seed 3)" {
  set_time_limit(12m)
  tab = open_world(seed: each(4_294_967_299, -4_294_967_293), at: 6s, draws: :no_frames)
  expect latest_bolt_of(tab) == usual_bolt_four
}

test "a seed that isn't a number still starts an eruption" {
  set_time_limit(12m)
  tab = open_world(draws: :no_frames)
  tab.visit("/?seed=ash")
  wait_for_eruption(tab)
  wait_for_flash(tab)
  expect tab.texts(role(:alert)) == []
}

test "on a slow screen, the same storm runs more slowly (seed 3)" {
  set_time_limit(12m)
  tab = open_world(seed: 3, at: 6s, draws: :no_frames, frame_rate: 10)
  expect corner_of(tab) == "No. 1 · 3 flashes"
  wait(3s)
  expect latest_bolt_of(tab) == usual_bolt_four
}

test "the storm waits while its tab is hidden (seed 3)" {
  set_time_limit(12m)
  tab = open_world(seed: 3, at: 4s, draws: :no_frames)
  tab.hide()
  wait(1m)
  tab.show()
  wait(200ms)
  expect corner_of(tab) == "No. 1 · 3 flashes"
  wait(1800ms)
  expect latest_bolt_of(tab) == usual_bolt_four
}
