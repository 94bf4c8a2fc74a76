import ./storm/strike { Jump }

fn thunder_from(distance: F32, load: Int = 400) -> List<F32> {
  at = listener - vec2(0, distance)
  samples(Strike { jumps: [Jump { from: at, to: at, distance: 0, load }], is_earthed: false })
}

fn peak(sound: [F32]) -> F32 { sound.map(sample => sample.abs()).max() else 0 }

test "thunder from twice as far comes twice as late, and is softer" {
  (near, far) = (thunder_from(55), thunder_from(110))
  expect near.find_where(sample => sample != 0) == 8001
  expect far.find_where(sample => sample != 0) == 16_001
  expect 0 < peak(far) < peak(near)
}

test "the loudest thunder stays within a speaker's range" {
  expect 0.9 < peak(thunder_from(0, load: 12_000)) <= 1
}
