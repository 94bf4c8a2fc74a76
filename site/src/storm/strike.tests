import random

test "a strike is heaviest along its trunk, and ends on the ground" {
  grains = [vec2(0, 50), vec2(3, 54), vec2(0, 44), vec2(3, 62)].map(at => Grain { at })
  var bolt = Bolt.start(0, 120) else panic("the field is strong enough")
  expect bolt.jump(0, 1) and bolt.jump(0, 2) and bolt.jump(1, 3)
  expect Strike(bolt, grains).jumps.map(jump => jump.load) == [4, 2, 1, 1]

  bolt.jump_to_ground(3)
  jumps = Strike(bolt, grains).jumps
  expect jumps.map(jump => jump.load) == [8, 6, 1, 5, 4]
  expect jumps[4] == Jump { from: vec2(3, 62), to: vec2(3, 67), distance: 13, load: 4 }
}

// The positions on a bolt from its first grain to the one at `joint`.
fn path_to(bolt: Bolt, joint: Size) -> List<Size> {
  if joint == 0 { [0] } else { path_to(bolt, bolt.parents[joint]) + [joint] }
}

fn length_of(path: [Vec2]) -> F32 {
  var length: F32 = 0
  for k in 1..path.size { length += (path[k] - path[k - 1]).length() }
  length
}

test "any bolt's loads and distances match a walk along its branches" (
  seed: u32,
  forks: List<u8>,
  earthed_at: u8?,
) {
  var rng = random.new(seed)
  grains = List.filled_by(100, _ => Grain { at: vec2(F32(rng.below(80) - 40), F32(rng.below(60))) })
  var bolt = Bolt.start(rng.below(100), 120) else panic("the field is strong enough")
  for fork in forks { _ = bolt.jump(Int(fork) % bolt.grains.size, rng.below(100)) }
  count = bolt.grains.size
  if earthed_at is some(joint) { bolt.jump_to_ground(Int(joint) % count) }

  paths = List.filled_by(count, joint => path_to(bolt, joint))
  for joint, jump in Strike(bolt, grains).jumps[..count] {
    leads_to_ground = bolt.earthed_at is some(last) and paths[last].has(joint)
    expect jump.load
      == paths.count(path => path.has(joint)) + (if leads_to_ground { count } else { 0 })

    places = paths[joint].map(k => grains[bolt.grains[k]].at)
    expect jump.distance == length_of(places[..places.size - 1])
  }
}
