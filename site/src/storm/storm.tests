fn after_seconds(seconds: Int, seed: u32 = 1) -> Storm {
  var storm = Storm(seed)
  for _ in 0..seconds * 60 { storm.step() }
  storm
}

fn center_of(grains: [Grain]) -> shading.Vec2 {
  expect grains.size > 100
  vec2(grains.sum(grain => grain.at.x), grains.sum(grain => grain.at.y)) / F32(grains.size)
}

test "the wind lifts the small grains above the large ones" {
  aloft = after_seconds(12).grains.filter(grain => grain.is_aloft)
  small = center_of(aloft.filter(grain => not grain.is_large()))
  large = center_of(aloft.filter(grain => grain.is_large()))
  expect small.y < large.y - 10
}

test "collisions make small grains negative and large ones positive, and the fallen charge the ground" {
  storm = after_seconds(6)
  for id, grain in storm.grains {
    charge = storm.charges.grains[id]
    expect if not grain.is_aloft {
      charge == 0
    } else if grain.is_large() {
      charge >= 0
    } else {
      charge <= 0
    }
  }

  expect storm.charges.grains.count(charge => charge != 0) > 1000
  expect storm.charges.ground > 0
}
