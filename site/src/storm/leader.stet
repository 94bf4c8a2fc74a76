// How a bolt finds its path. Two leaders set off in opposite directions from where the air broke
// down, and each jumps from grain to grain, forking as it goes, until the field no longer drives
// it.
import random { Rng }
import shading { Vec2, direction, mix, vec2 }
import ./bolt { Bolt, breakdown }
import ./charges { GrainId }
import ./crowd { Crowd }
import ./field { Field }
import ./grain { Grain }
import ./grid
import ./land

const most_jumps = 420

// A leader looks for a grain within the first of these distances, and then the second.
const reaches: [F32; _] = [5, 13]
const ground_reach: F32 = 7
const streamer_reach: F32 = 2.6

// A leader gains drive where the field along its path is stronger than this, and loses it
// elsewhere.
const sustaining_field: F32 = 36

const most_drive: F32 = 750

// It also gains this much from each grain of the opposite sign, so it crawls far through a charged
// cloud.
const drive_per_grain: F32 = 95

// All that a bolt has to find its way through.
pub data Cloud { grains: [Grain], charges: [Int], crowd: read Crowd, field: read Field }

pub spec fn Cloud.holds(self, bolt: Bolt) -> Bool {
  every id in bolt.grains { id < @grains.size and @grains[id].is_aloft }
}

// The growing end of a branch, which is at position `joint` on the bolt. `polarity` is 1 if it's
// positive and runs with the field, and -1 if it runs against it.
data Tip { joint: Size, at: Vec2, heading: Vec2, polarity: F32, drive: F32 }

pub fn grow(edit bolt: Bolt, cloud: Cloud, edit rng: Rng) {
  proved require cloud.holds(bolt)
  claim cloud.holds(bolt)
  claim bolt.grains[0] == old bolt.grains[0]

  var tips = first_tips(cloud, bolt.grains[0]), is_burnt = List.filled(grid.cell_count, false)
  while bolt.grains.size < most_jumps {
    tip = tips.pop_front() else break
    if tip.can_reach_ground() {
      if bolt.earthed_at is none { bolt.jump_to_ground(tip.joint) }
      continue
    }

    next = tip.choose_grain(cloud, is_burnt, edit rng) else continue
    if not bolt.jump(tip.joint, next) { continue }
    moved = tip.moved_to(next, bolt.grains.size - 1, cloud)
    is_burnt[grid.cell_at(moved.at)] = true
    if moved.drive <= 0 { continue }

    tips.push_back(moved)
    if rng.chance(if tip.is_fed_by(next, cloud) { 0.36 } else { 0.2 }) {
      tips.push_back(moved.fork(edit rng))
    }
  }

  add_streamers(edit bolt, cloud)
}

fn first_tips(cloud: Cloud, origin: GrainId) -> Deque<Tip> {
  at = cloud.grains[origin].at
  heading = cloud.field.at(at).normalize_or_zero()
  var tips = Deque<Tip>()
  tips.push_back(Tip { joint: 0, at, heading, polarity: 1, drive: breakdown })
  tips.push_back(Tip { joint: 0, at, heading: heading * -1, polarity: -1, drive: breakdown })
  tips
}

fn Tip.can_reach_ground(self) -> Bool {
  @heading.y > 0 and land.surface_y(@at.x) - @at.y < ground_reach
}

// The grain that's most nearly ahead. Branches repel each other, so none enters a burnt cell.
fn Tip.choose_grain(self, cloud: Cloud, is_burnt: [Bool], edit rng: Rng) -> GrainId? {
  claim if result is some(id) { id < cloud.grains.size and cloud.grains[id].is_aloft }

  (across, down) = rng.normal32_pair()
  pull = cloud.field.at(@at) * (@polarity / breakdown)
  wanted = (@heading + pull * 0.4 + vec2(across, down) * 0.38).normalize_or_zero()
  var best: GrainId? = none, best_aim: F32 = 0.55
  for reach in reaches {
    cloud.crowd.each_near(cloud.grains, @at, reach, id => {
      there = cloud.grains[id].at
      aim = (there - @at).normalize_or_zero().dot(wanted)
      if aim > best_aim and not is_burnt[grid.cell_at(there)] { (best, best_aim) = (id, aim) }
    })

    if best is not none { break }
  }

  best
}

fn Tip.is_fed_by(self, grain: GrainId, cloud: Cloud) -> Bool {
  F32(cloud.charges[grain]) * @polarity < 0
}

fn Tip.moved_to(self, grain: GrainId, joint: Size, cloud: Cloud) -> Tip {
  at = cloud.grains[grain].at
  potential = cloud.field.potential
  var gain = (potential.at(@at) - potential.at(at)) * @polarity
  if @is_fed_by(grain, cloud) { gain += drive_per_grain }
  Tip {
    ..self,
    joint,
    at,
    heading: @heading.mix((at - @at).normalize_or_zero(), 0.3).normalize_or_zero(),
    drive: min(@drive + gain - (at - @at).length() * sustaining_field, most_drive),
  }
}

fn Tip.fork(self, edit rng: Rng) -> Tip {
  turn: F32 = if rng.chance(0.5) { 1 } else { -1 }
  Tip {
    ..self,
    heading: @heading.rotate(direction(turn)),
    drive: @drive * mix(0.1, 0.8, F32(rng.float())),
  }
}

// Short sparks reach out from the channel to the charged grains beside it.
fn add_streamers(edit bolt: Bolt, cloud: Cloud) {
  proved require cloud.holds(bolt)
  claim cloud.holds(bolt)
  claim bolt.grains[0] == old bolt.grains[0]

  for joint in 0..bolt.grains.size {
    cloud.crowd.each_near(cloud.grains, cloud.grains[bolt.grains[joint]].at, streamer_reach, id => {
      if cloud.charges[id] != 0 { _ = bolt.jump(joint, id) }
    })
  }
}
