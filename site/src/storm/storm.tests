fn after_seconds(seconds: Int, seed: u32 = 1) -> Storm {
  var storm = Storm(seed)
  for _ in 0..seconds * 60 { storm.step() }
  storm
}

fn center_of(grains: [Grain]) -> Vec2 {
  expect grains.size > 100
  vec2(grains.sum(grain => grain.at.x), grains.sum(grain => grain.at.y)) / F32(grains.size)
}

test "the wind lifts the small grains above the large ones" {
  aloft = after_seconds(12).grains.filter(grain => grain.is_aloft)
  small = center_of(aloft.filter(grain => not grain.is_large()))
  large = center_of(aloft.filter(grain => grain.is_large()))
  expect small.y < large.y - 10
}
