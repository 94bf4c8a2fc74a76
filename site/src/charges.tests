test "a large grain that's hit twice and lands leaves its charge in the ground" {
  var charges = Charges()
  charges.rub(0, 2)
  charges.rub(1, 2)
  expect charges.grains[..3] == [-5, -5, 10] and charges.ground == 0

  charges.earth(2)
  expect charges.grains[..3] == [-5, -5, 0] and charges.ground == 10
}
