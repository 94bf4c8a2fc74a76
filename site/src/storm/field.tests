import shading { vec2 }

fn field_of(places: [Vec2], charges: [Int]) -> Field {
  var field = Field()
  field.follow(places.map(at => Grain { at }), charges)
  field.settle()
  field
}

test "the field runs from a positive charge to a negative one" {
  between = field_of([vec2(-10, 30), vec2(10, 30)], [1000, -1000]).at(vec2(0, 30))
  expect between.x > 0 and between.y.abs() < between.x / 100
}

test "close to a charge, the field is as strong as Gauss's law says" {
  near = field_of([vec2(-60, 40)], [10_000]).at(vec2(-52.5, 40))

  // The share that hasn't leaked is x K1(x), where x is 3 cells times the square root of `leak`.
  expected = 0.905 * 10_000 * potential_per_charge / (2 * 3.14159 * 7.5)
  expect (near.x / expected - 1).abs() < 0.03
}

test "the ground under a negative cloud has a field that points up" {
  under = field_of([vec2(-80, 50)], [-10_000]).at(vec2(-80, 84))
  expect under.y < 0 and under.x.abs() < -under.y / 4
}
