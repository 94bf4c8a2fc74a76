test "a field that only equals the threshold starts no bolt" {
  expect Bolt.start(7, 100) is none
  expect Bolt.start(7, 100.01) is not none
}

test "a bolt forks, and never loops back on itself" {
  var bolt = Bolt.start(7, 120) else panic("the field is strong enough")
  expect bolt.jump(0, 8) and bolt.jump(0, 9) and bolt.jump(2, 10)
  expect not bolt.jump(3, 8)
  expect bolt.grains == [7, 8, 9, 10] and bolt.parents == [0, 0, 0, 2]
}
