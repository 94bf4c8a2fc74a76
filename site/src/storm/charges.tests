test "a large grain that's hit twice and lands leaves its charge in the ground" {
  var charges = Charges()
  charges.rub(0, 2)
  charges.rub(1, 2)
  expect charges.grains[..3] == [-5, -5, 10] and charges.ground == 0

  charges.earth(2)
  expect charges.grains[..3] == [-5, -5, 0] and charges.ground == 10
}

// Grain 0 has -15, grain 1 has -5, grain 2 has 5 and grain 3 has 15.
fn rubbed() -> Charges {
  var charges = Charges()
  for _ in 0..3 { charges.rub(0, 3) }
  charges.rub(1, 2)
  charges
}

fn bolt_through_even_grains() -> Bolt {
  var bolt = Bolt.start(0, 120) else panic("the field is strong enough")
  expect bolt.jump(0, 2) and bolt.jump(1, 4)
  bolt
}

test "a bolt in the cloud shares out its grains' charge to the last unit" {
  var charges = rubbed()
  charges.discharge(bolt_through_even_grains())
  expect charges.grains[..5] == [-3, -5, -3, 15, -4] and charges.ground == 0
}

test "a bolt that reaches the ground empties its grains into it" {
  var charges = rubbed(), bolt = bolt_through_even_grains()
  bolt.jump_to_ground(2)
  charges.discharge(bolt)
  expect charges.grains[..5] == [0, -5, 0, 15, 0] and charges.ground == -10
}
