import random

test "a strike is heaviest along its trunk, and ends on the ground" {
  grains = [vec2(0, 50), vec2(3, 54), vec2(0, 44), vec2(3, 62)].map(at => Grain { at })
  var bolt = Bolt.start(0, 120) else panic("the field is strong enough")
  expect bolt.jump(0, 1) and bolt.jump(0, 2) and bolt.jump(1, 3)
  expect Strike(bolt, grains).jumps.map(jump => jump.load) == [4, 2, 1, 1]

  bolt.jump_to_ground(3)
  jumps = Strike(bolt, grains).jumps
  expect jumps.map(jump => jump.load) == [8, 6, 1, 5, 4]
  expect jumps[4] == Jump { from: vec2(3, 62), to: vec2(3, 67), distance: 13, load: 4 }
}

// The positions on a bolt from its first grain to the one at `joint`.
fn path_to(bolt: Bolt, joint: Size) -> List<Size> {
  if joint == 0 { [0] } else { path_to(bolt, bolt.parents[joint]) + [joint] }
}

fn length_of(path: [Vec2]) -> F32 {
  var length: F32 = 0
  for k in 1..path.size { length += (path[k] - path[k - 1]).length() }
  length
}

fn any_bolt(seed: u32, forks: [u8], earthed_at: u8?) -> (Bolt, List<Grain>) {
  var rng = random.new(seed)
  grains = List.filled_by(100, _ => Grain { at: vec2(F32(rng.below(80) - 40), F32(rng.below(60))) })
  var bolt = Bolt.start(rng.below(100), 120) else panic("the field is strong enough")
  for fork in forks { _ = bolt.jump(Int(fork) % bolt.grains.size, rng.below(100)) }
  if earthed_at is some(joint) { bolt.jump_to_ground(Int(joint) % bolt.grains.size) }
  (bolt, grains)
}

test "any bolt's loads and distances match a walk along its branches" (
  seed: u32,
  forks: List<u8>,
  earthed_at: u8?,
) {
  (bolt, grains) = any_bolt(seed, forks, earthed_at)
  count = bolt.grains.size
  paths = List.filled_by(count, joint => path_to(bolt, joint))
  for joint, jump in Strike(bolt, grains).jumps[..count] {
    leads_to_ground = bolt.earthed_at is some(last) and paths[last].has(joint)
    expect jump.load
      == paths.count(path => path.has(joint)) + (if leads_to_ground { count } else { 0 })

    places = paths[joint].map(k => grains[bolt.grains[k]].at)
    expect jump.distance == length_of(places[..places.size - 1])
  }
}

test "a grain that's exactly as far as the bolt has come is reached, and the ground isn't a grain" {
  grains = [vec2(0, 47), vec2(0, 52), vec2(0, 37)].map(at => Grain { at })
  var bolt = Bolt.start(0, 120) else panic("the field is strong enough")
  expect Strike(bolt, grains).grains_reached(0) == [vec2(0, 47)]

  expect bolt.jump(0, 1) and bolt.jump(0, 2)
  expect [0, 49, 50, 99, 100].map(p => Strike(bolt, grains).grains_reached(p).size)
    == [1, 1, 2, 2, 3]

  // The longest path is now the 20 units down to the crater.
  bolt.jump_to_ground(1)
  expect [24, 25, 49, 50, 100].map(p => Strike(bolt, grains).grains_reached(p).size)
    == [1, 2, 2, 3, 3]
}

test "the grains that any bolt has reached match a walk along its branches" (
  seed: u32,
  forks: List<u8>,
  earthed_at: u8?,
) {
  (bolt, grains) = any_bolt(seed, forks, earthed_at)
  paths =
    List.filled_by(bolt.grains.size, k => path_to(bolt, k).map(j => grains[bolt.grains[j]].at))
  var longest: F32 = 0
  for joint, path in paths {
    x = path[path.size - 1].x
    whole = if bolt.earthed_at == joint { path + [vec2(x, land.surface_y(x))] } else { path }
    longest = max(longest, length_of(whole))
  }

  strike = Strike(bolt, grains)
  for progress in 0..=100 {
    reached = paths.filter(path => F64(length_of(path)) * 100 <= F64(longest) * F64(progress))
    expect strike.grains_reached(progress) == reached.map(path => path[path.size - 1])
  }

  expect strike.grains_reached(100).size == strike.grain_count() == bolt.grains.size
}
