test "a strike is heaviest along its trunk, and ends on the ground" {
  grains = [vec2(0, 50), vec2(3, 54), vec2(0, 44), vec2(3, 62)].map(at => Grain { at })
  var bolt = Bolt.start(0, 120) else panic("the field is strong enough")
  expect bolt.jump(0, 1) and bolt.jump(0, 2) and bolt.jump(1, 3)
  expect Strike(bolt, grains).jumps.map(jump => jump.load) == [4, 2, 1, 1]

  bolt.jump_to_ground(3)
  jumps = Strike(bolt, grains).jumps
  expect jumps.map(jump => jump.load) == [8, 6, 1, 5, 4]
  expect jumps[4] == Jump { from: vec2(3, 62), to: vec2(3, 67), distance: 13, load: 4 }
}
