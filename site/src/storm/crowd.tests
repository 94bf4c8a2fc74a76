import random
import shading { vec2 }

// Flies grain 0 straight past grain 1, `miss` units from its center.
fn hits_in_passing(sizes: (F32, F32), miss: F32) -> List<Hit> {
  var grains = [
    Grain { at: vec2(-3, 30 + miss), velocity: vec2(7, 0), size: sizes.0, is_aloft: true },
    Grain { at: vec2(0, 30), size: sizes.1, is_aloft: true },
  ]
  var hits = List<Hit>()
  for _ in 0..100 {
    grains[0].at.x += 0.07
    hits.append(Crowd(grains).hits(grains, 0.01))
  }

  hits
}

test "a small grain hits a large one once, however long they touch" {
  expect hits_in_passing((0.1, 0.8), 0.2) == [Hit { small: 0, large: 1 }]
  expect hits_in_passing((0.8, 0.1), -0.2) == [Hit { small: 1, large: 0 }]
}

test "a near miss isn't a hit, and nor is a meeting of two grains of a kind" {
  expect hits_in_passing((0.1, 0.8), 0.6).is_empty()
  expect hits_in_passing((0.1, 0.2), 0).is_empty()
  expect hits_in_passing((0.7, 0.8), 0).is_empty()
}

test "a crowd finds the same neighbors as looking at every grain" (seed: u32, radius: u8) {
  var rng = random.new(seed)
  grains = List.filled_by(200, _ => {
    (x, y) = rng.normal32_pair()
    Grain { at: vec2(x * 80, 45 + y * 40), is_aloft: rng.chance(0.8) }
  })

  (at, reach) = (grains[0].at, F32(radius) / 4)
  var found = List<Int>(), expected = List<Int>()
  Crowd(grains).each_near(grains, at, reach, id => found.push(id))
  for id, grain in grains {
    if grain.is_aloft and (grain.at - at).length_squared() < reach * reach { expected.push(id) }
  }

  expect found.sorted() == expected
}
