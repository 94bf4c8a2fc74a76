// What the window shows of the live storm, read back in pixels.
import shading { vec2 }
import test_tabs { wait }
import ../storm/storm { Speck }
import ./helpers/colors {
  color_at, color_in_album, color_in_corner, colors_along, is_fiery, is_white,
}
import ./helpers/twins { first_trunk, twin_of_open_world }
import ./helpers/world { corner_of, frame_time, open_world, skip_through, skip_to_peak_of_flash }

with test_tabs

// The grains that the page shows, this long after `open_world`.
fn specks_after(time: Duration) -> List<Speck> {
  var twin = twin_of_open_world()
  for _ in 0..time.ms() * 60 / 1000 { _ = twin.step() }
  twin.snapshot().specks
}

test "a volcano with streams of lava stands over a lake that mirrors it, and a camp of watchers" {
  set_time_limit(12m)
  tab = open_world(draws: :all_frames)
  (sky, slope) = (color_at(tab, vec2(-40, 72)), color_at(tab, vec2(14, 79)))
  expect sky.b > sky.r + 20 and slope.b < sky.b - 20
  expect colors_along(tab, vec2(-6, 70), vec2(6, 70), 30).any(is_fiery)

  (mirrored_fire, open_water) = (color_at(tab, vec2(0, 100.2)), color_at(tab, vec2(-70, 97)))
  expect is_fiery(mirrored_fire) and open_water.b > open_water.r + 15

  (tent, coat) = (color_at(tab, vec2(-35, 99.4)), color_at(tab, vec2(-26, 97.5)))
  expect is_fiery(tent) and coat.b < 12 and color_at(tab, vec2(-28, 96)).b > 20
}

test "the plume hides the sky, and glows from below" {
  set_time_limit(12m)
  tab = open_world(draws: :all_frames)
  (cloud, sky) = (color_at(tab, vec2(0, 24)), color_at(tab, vec2(75, 24)))
  expect sky.b > sky.r + 20 and cloud.b < cloud.r + 20
  expect is_fiery(color_at(tab, vec2(0, 64)))
}

test "lava bombs glow where they fly" {
  set_time_limit(12m)
  tab = open_world(draws: :all_frames)
  bombs =
    specks_after(0ms).map(speck => speck.grain).filter(grain => grain.size > 0.93 and grain.age < 3)
  farthest = bombs.max_by(bomb => (bomb.at.x.abs() * 10).to_int_clamped())
    else panic("some bombs are in the air")
  expect is_fiery(color_at(tab, farthest.at))
  expect not is_fiery(color_at(tab, farthest.at + vec2(shading.sign(farthest.at.x) * 3, 0)))
}

test "a blast lights up the sky round the crater" {
  set_time_limit(12m)
  tab = open_world(draws: :all_frames)
  before = color_at(tab, vec2(-16, 68))
  tab.click("Blast")
  wait(frame_time * 2)
  expect color_at(tab, vec2(-16, 68)).r > before.r + 15
}

test "a bolt shows where it struck, lights the plume, fades, and stays on the photograph (seed 1)" {
  set_time_limit(12m)
  trunk = first_trunk()
  beside = trunk[0] + vec2(6, -6)
  tab = open_world(draws: :all_frames)
  expect corner_of(tab) == "No. 1 · 0 flashes"
  unlit = color_at(tab, beside)
  unexposed = trunk.map(at => color_in_corner(tab, at).b)

  skip_to_peak_of_flash(tab, "No. 1 · 1 flash")

  // Here and there, the bolt passes behind a thick puff.
  expect trunk.count(at => is_white(color_at(tab, at))) >= 7
  expect trunk.count(at => is_white(color_at(tab, at + vec2(-2, 1)))) <= 2
  expect color_at(tab, beside).b > unlit.b + 60

  skip_through(tab, () => wait(1500ms))
  expect not trunk.any(at => is_white(color_at(tab, at)))
  expect color_at(tab, beside).b < unlit.b + 30
  expect trunk.sum(at => color_in_corner(tab, at).b) > unexposed.sum() + 60 * trunk.size

  tab.click("Open the album")
  wait(frame_time * 2)
  expect trunk.all(at => is_white(color_in_album(tab, at)))
  expect not is_white(color_in_album(tab, beside))
}

test "for someone who prefers less motion, a bolt still shows but hardly lights the plume" {
  set_time_limit(12m)
  trunk = first_trunk()
  beside = trunk[0] + vec2(6, -6)
  tab = open_world(draws: :all_frames)
  tab.set_reduced_motion(true)
  unlit = color_at(tab, beside)
  skip_to_peak_of_flash(tab, "No. 1 · 1 flash")
  expect trunk.count(at => is_white(color_at(tab, at))) >= 5
  expect color_at(tab, beside).b < unlit.b + 60
}

test "the map of charges is blue where the cloud is negative, and marks positive grains in amber" {
  set_time_limit(12m)
  tab = open_world(draws: :all_frames)
  (from, to) = (vec2(-30, 22), vec2(30, 22))
  plain = colors_along(tab, from, to, 20).sum(color => color.b - color.r)
  tab.press("c")
  skip_through(tab, () => wait(300ms))
  expect tab.attribute("Charges", "aria-pressed") == "true"
  expect colors_along(tab, from, to, 20).sum(color => color.b - color.r) > plain + 20 * 20

  falling =
    specks_after(400ms).filter(speck => speck.grain.at.y > 45 and speck.grain.at.x.abs() > 12)
  positive = falling.sorted_by(speck => -speck.charge.to_int_clamped())
  expect positive[..8].all(speck => is_fiery(color_at(tab, speck.grain.at)))
}
