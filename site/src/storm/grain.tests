test "an updraft carries dust up, while a bomb falls through it and lands" {
  var dust = Grain { at: vec2(20, 50), size: 0.1 }, bomb = Grain { at: vec2(20, 50), size: 1 }
  for _ in 0..180 {
    dust.fly(vec2(0, -10), 1.0 / 60.0)
    bomb.fly(vec2(0, -10), 1.0 / 60.0)
  }

  expect 20 < dust.at.y < 22 and not dust.has_landed()
  expect bomb.has_landed()
}

test "old dust sifts down through still air" {
  var dust = Grain { at: vec2(20, 10), size: 0 }
  for _ in 0..40 * 60 { dust.fly(vec2(0, 0), 1.0 / 60.0) }
  expect dust.has_landed()
}

test "a grain that's blown into the slope lands, even if it's rising" {
  var dust = Grain { at: vec2(20, 76), size: 0.1 }
  while not land.is_underground(dust.at) {
    expect not dust.has_landed()
    dust.fly(vec2(-30, -1), 1.0 / 60.0)
  }

  expect dust.velocity.y < 0 and dust.has_landed()
}
