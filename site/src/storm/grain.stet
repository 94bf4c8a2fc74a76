// One grain of ash, and how it flies.
import shading { Vec2, abs, direction, fract, mix, sin, smoothstep, tanh, vec2 }
import ./grid
import ./land

const gravity: F32 = 14

// A `size` runs from 0 for the finest dust to 1 for a lava bomb, and from here up a grain is large.
pub const large_size: F32 = 0.5

// A grain that isn't aloft is waiting in the volcano to be thrown out again.
pub data Grain {
  at: Vec2 = land.vent,
  velocity: Vec2 = vec2(0, 0),
  size: F32 = 0,
  age: F32 = 0,
  is_aloft: Bool = false,
}

pub fn Grain.is_large(self) -> Bool { @size >= large_size }

// The same grain, but too heavy for any wind to hold up.
pub fn Grain.as_bomb(self) -> Grain { Grain { ..self, size: mix(0.96, 1, @size) } }

// A number that looks random and lasts for the grain's flight, so that no two behave alike.
pub fn Grain.phase(self) -> F32 { @size * 5000 }

// Small grains gather ice as they age, and then sift down out of the cloud. This goes from 0 to 1.
pub fn Grain.icing(self) -> F32 { smoothstep(12, 24, @age + @size * 14 - 3) }

// The share of the difference between its velocity and the air's that a grain loses each second.
fn Grain.drag(self) -> F32 {
  if @is_large() {
    mix(2, 0.12, smoothstep(large_size, 1, @size))
  } else {
    1 / mix(0.02, 0.6, @icing())
  }
}

// The part of the air's motion that's too fine for the wind's grid. An eddy swings each grain round
// a slow circle, which widens the plume. A small grain also has a wisp of warm gas, which rises to
// its own level and spreads out there until it cools.
pub fn Grain.local_air(self) -> Vec2 {
  phase = @phase()
  eddy = direction(phase + @age * sin(phase * 1.7) * 0.9) * mix(3.4, 1.2, smoothstep(2, 8, @age))
  if @is_large() { return eddy }

  level = mix(9, 27, fract(phase * 0.37))
  spreading = tanh(@at.x / 18) * 1.2 * smoothstep(45, 25, @at.y)
  eddy + vec2(spreading, tanh((level - @at.y) / 14) * 6 * smoothstep(0, 5, @age)) * (1 - @icing())
}

// `air` is the wind's velocity at the grain.
pub fn Grain.fly(edit self, air: Vec2, seconds: F32) {
  grip = @drag() * seconds
  @velocity = (@velocity + vec2(0, gravity * seconds) + air * grip) / (1 + grip)
  @at += @velocity * seconds
  @age += seconds

  // Ash stops at the top of the weather, as the air does.
  if @at.y < grid.top_left.y { (@at.y, @velocity.y) = (grid.top_left.y, 0) }
}

// A grain that blows past either side of the sky comes down somewhere out of sight.
pub fn Grain.has_landed(self) -> Bool { land.is_underground(@at) or abs(@at.x) > grid.extent.x / 2 }
