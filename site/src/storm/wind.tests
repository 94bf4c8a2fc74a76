fn after_blowing_upward() -> Wind {
  var wind = Wind()
  for _ in 0..120 {
    wind.push(vec2(0, 40), 8, vec2(0, -20), 0.2)
    wind.step(1.0 / 60.0, 0)
  }

  wind
}

test "an updraft draws air in below, spreads it out above, and sinks on both sides" {
  wind = after_blowing_upward()
  expect wind.at(vec2(0, 38)).y < -10
  expect wind.at(vec2(-6, 48)).x > 1 and wind.at(vec2(6, 48)).x < -1
  expect wind.at(vec2(-8, 14)).x < -1 and wind.at(vec2(8, 14)).x > 1
  expect wind.at(vec2(-18, 28)).y > 1 and wind.at(vec2(18, 28)).y > 1
}

test "air that's left alone calms down" {
  var wind = after_blowing_upward()
  for _ in 0..600 { wind.step(1.0 / 30.0, 0) }
  for cell in 0..cell_count { expect wind.at(grid.center_of(cell)).length() < 0.1 }
}

test "a breeze blows across the sky" {
  var wind = Wind()
  for _ in 0..300 { wind.step(1.0 / 30.0, 3) }
  expect 2 < wind.at(vec2(-50, 20)).x < 4
}
