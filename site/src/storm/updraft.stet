// The column of hot air over the vent.
import shading { Vec2, mix, noise, vec2 }
import ./land
import ./wind { Wind }

const pushes = 9

// The column leaves the vent straight up, and curves toward `aim`.
pub type Updraft { aim: Vec2 = vec2(0, 24) }

pub fn Updraft.new() -> Updraft { Updraft {} }

pub fn Updraft.sway(edit self, time: F32, seconds: F32) {
  @aim = @aim.mix(vec2((noise(vec2(time * 0.09, 0.5)) - 0.5) * 26, 24), seconds)
}

pub fn Updraft.blow(self, edit wind: Wind, force: F32, seconds: F32) {
  bend = land.vent - vec2(0, (@aim - land.vent).length() * 0.45)
  for k in 0..pushes {
    along = (F32(k) + 0.3) / F32(pushes)
    (behind, ahead) = (land.vent.mix(bend, along), bend.mix(@aim, along))
    velocity = (ahead - behind).normalize_or_zero() * ((11 + force * 6) * mix(1, 0.65, along))
    wind.push(
      behind.mix(ahead, along),
      mix(7, 16, along),
      velocity,
      mix(14, 0.5, along.sqrt()) * seconds,
    )
  }
}
