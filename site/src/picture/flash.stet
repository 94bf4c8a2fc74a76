// One bolt, as it's seen. A faint leader feels its way out, the whole channel blazes, and then the
// trunk lingers as it cools.
import gpu
import graphics { RenderPass }
import random { Rng }
import shading { Quad, Rgb, Vec2, exp, mix, rgb, rgba, saturate, smoothstep, step, vec2 }
import ../storm/strike { Jump, Progress, Strike }
import ./patterns { distance_to_line }
import ./stage { Stage, flashlight }

// These are in seconds.
const leader_time: F32 = 0.24
const lifetime: F32 = 1.7

// A flash holds its peak for long enough that even a slow screen shows it.
const peak_time: F32 = 0.08

const most_lamps = 36
const lamp_radius: F32 = 70

// A straight piece of the channel. `progress` is how far along the leader's trip it is, and
// `weight` is how much current it carries. Both run from 0 to 1.
pub data Segment { from: Vec2, to: Vec2, progress: F32, weight: F32 }

// `lamps` are places along the channel, from which it lights the ash.
pub type Flash {
  segments: gpu.Buffer<Segment>,
  lamps: gpu.Buffer<Vec2>,
  pub readonly origin: Vec2,
  power: F32,
  restrike_time: F32,
  age: F32 = 0,
}

// A gentle flash doesn't flicker, and throws much less light.
pub fn Flash.new(strike: Strike, is_gentle: Bool) -> Flash {
  var rng = rng_for(strike)
  segments = zigzags(strike, 100, edit rng)
  var channel = strike.jumps.filter(jump => jump.load > 3 or jump.distance == 0)
  rng.shuffle(edit channel)
  channel.truncate(most_lamps)
  Flash {
    segments: gpu.Buffer.of(segments),
    lamps: gpu.Buffer.of(channel.map(jump => jump.to)),
    origin: strike.jumps[0].from,
    power: if is_gentle { 0.15 } else { mix(0.15, 1, saturate(strike.longest_path() / 60)) },
    restrike_time: if is_gentle { 0 } else { mix(0.2, 0.4, F32(rng.float())) },
  }
}

// It throws this `share` of its usual light on its surroundings.
pub fn Flash.at_peak(strike: Strike, is_gentle: Bool, share: F32) -> Flash {
  usual = Flash(strike, is_gentle)
  Flash { ..usual, power: usual.power * share, age: leader_time + peak_time / 2 }
}

// The same channel that the bolt's flash has, as far as it has come.
pub fn channel_of(strike: Strike, progress: Progress) -> List<Segment> {
  var rng = rng_for(strike)
  zigzags(strike, progress, edit rng)
}

// A bolt has the same shape each time that it's drawn.
fn rng_for(strike: Strike) -> Rng { random.new(strike.jumps.size) }

fn zigzags(strike: Strike, progress: Progress, edit rng: Rng) -> List<Segment> {
  (farthest, reach) = (max(strike.longest_path(), 1), strike.reach(progress))
  var segments = List<Segment>()
  for jump in strike.jumps {
    pieces = zigzag(jump, farthest, edit rng)
    share = if jump.is_within(reach) {
      1
    } else {
      (reach - F64(jump.distance)) / F64(jump.length())
    }

    segments.extend(pieces[..(share * F64(pieces.size)).to_int_clamped(0, pieces.size)])
  }

  segments
}

// Breaks a jump into short pieces, which wander off the straight line and come back to it.
fn zigzag(jump: Jump, farthest: F32, edit rng: Rng) -> List<Segment> {
  claim result.size > 0
    and identical(result[0].from, jump.from)
    and identical(result[result.size - 1].to, jump.to)
  claim every k in 1..result.size { identical(result[k].from, result[k - 1].to) }

  count = (jump.length() / 0.7 + 1).to_int_clamped(1, 30)
  weight = saturate(F32(jump.load) / 500).sqrt()
  var from = jump.from
  List.filled_by(count, k => {
    (across, down) = rng.normal32_pair()
    to = if k == count - 1 {
      jump.to
    } else {
      from.mix(jump.to, 1 / F32(count - k)) + vec2(across, down) * 0.27
    }

    progress = (jump.distance + jump.length() * F32(k) / F32(count)) / farthest
    Segment { from: replace(edit from, to), to, progress, weight }
  })
}

pub fn Flash.grow_older(edit self, seconds: F32) { @age += seconds }

pub fn Flash.has_blazed(self) -> Bool { @age >= leader_time }

pub fn Flash.is_over(self) -> Bool { @age > lifetime }

// How bright the channel is, where 1 is its peak. A second, weaker surge follows the first.
fn Flash.blaze(self) -> F32 {
  since = @age - leader_time
  max(surge(since), surge(since - @restrike_time) * 0.55)
}

fn surge(since: F32) -> F32 { step(0, since) * exp(-max(since - peak_time, 0) / 0.12) }

// How much light it throws on its surroundings.
pub fn Flash.light(self) -> F32 {
  (@blaze() + 0.04 * smoothstep(0, leader_time, @age) * smoothstep(lifetime, 0, @age)) * @power
}

pub fn Flash.draw_channel(self, edit pass: RenderPass, stage: Stage) {
  (age, blaze) = (@age, @blaze())
  pass.draw_quads(
    @segments,
    :max,
    segment => Quad.stroke(segment.from, segment.to, segment.radius(stage) * 2.6),
    (pixel, segment) => {
      distance =
        distance_to_line(pixel.position_2d(), segment.from, segment.to) / segment.radius(stage)
      (segment.color(age, blaze) * exp(-distance * distance)).opaque()
    },
  )
}

fn Segment.radius(self, stage: Stage) -> F32 { max(0.03 + @weight * 0.115, stage.pixel * 0.62) }

fn Segment.color(self, age: F32, blaze: F32) -> Rgb {
  behind_tip = age / leader_time - @progress
  if behind_tip < 0 { return shading.black }

  leader = (0.5 + exp(-behind_tip * 7) * 4) * (0.08 + @weight) * step(age, leader_time)
  afterglow = rgb(1, 0.3, 0.6) * (@weight * @weight * 1.5 * smoothstep(lifetime, 0, age).powi(2))
  flashlight * (leader + blaze * (@weight * 5 + @weight * @weight * 20)) + afterglow
}

// Adds the light's strength to red, and the way toward it, times its strength, to green and blue.
pub fn Flash.draw_light(self, edit pass: RenderPass) {
  each_lamp = @light() / F32(@lamps.size)
  pass.draw_quads(
    @lamps,
    :sum,
    lamp => Quad.square(lamp, lamp_radius),
    (pixel, lamp) => {
      offset = lamp - pixel.position_2d()
      distance = offset.length()
      strength = each_lamp * smoothstep(lamp_radius, 0, distance) / (1 + distance * distance / 45)
      toward = offset * (strength / (distance + 2))
      rgba(strength, toward.x, toward.y, 0)
    },
  )
}
