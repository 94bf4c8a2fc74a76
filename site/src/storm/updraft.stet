// The column of hot air over the vent, and the hand that steers it.
import shading { Vec2, clamp, mix, noise, vec2 }
import ./land
import ./wind { Wind }

const pushes = 9

pub const resting_aim: Vec2 = vec2(0, 24)

// A pointer, in the world's units. The mouse and each finger have an `id` of their own.
pub data Hand { at: Vec2, is_pressed: Bool, id: Int = 0 }

// The column leaves the vent straight up, and curves toward `aim`. `grip` goes from 0 to 1 as a
// hand takes hold of it.
pub data Updraft { aim: Vec2 = resting_aim, grip: F32 = 0 }

// Left alone, the column sways a little.
pub fn Updraft.steer(edit self, hand: Hand?, time: F32, seconds: F32) {
  if hand is some(held) and held.is_pressed {
    @aim = @aim.mix(within_reach(held.at), seconds * 6)
    @grip = mix(@grip, 1, seconds * 5)
  } else {
    @aim = @aim.mix(vec2((noise(vec2(time * 0.09, 0.5)) - 0.5) * 26, resting_aim.y), seconds)
    @grip = mix(@grip, 0, seconds * 3)
  }
}

pub fn within_reach(at: Vec2) -> Vec2 {
  x = clamp(at.x, -100, 100)
  vec2(x, clamp(at.y, 8, land.surface_y(x) - 12))
}

// `along` runs from 0 at the vent to 1 at the aim.
pub fn Updraft.place(self, along: F32) -> Vec2 {
  bend = land.vent - vec2(0, (@aim - land.vent).length() * 0.4)
  land.vent.mix(bend, along).mix(bend.mix(@aim, along), along)
}

// A column that's held blows harder, and keeps its strength all the way to the hand.
pub fn Updraft.blow(self, edit wind: Wind, force: F32, seconds: F32) {
  for k in 0..pushes {
    along = (F32(k) + 0.3) / F32(pushes)
    heading = (@place(along + 0.01) - @place(along)).normalize_or_zero()
    speed = (11 + force * 6) * mix(1, 0.65, along) + @grip * 6
    firmness = mix(14, 0.5, along.sqrt()) + @grip * 4
    wind.push(@place(along), mix(7, 16, along), heading * speed, firmness * seconds)
  }
}

// A hand drags the air along as it moves from one place to another.
pub fn stir(edit wind: Wind, from: Vec2, to: Vec2, seconds: F32) {
  distance = (to - from).length()
  velocity = (to - from).normalize_or_zero() * min(distance / seconds, 70)
  wind.push(from.mix(to, 0.5), 13, velocity, min(distance * 0.3, 0.6))
}
