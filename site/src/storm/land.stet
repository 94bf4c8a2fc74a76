// The lie of the land. x is 0 at the volcano, and y runs down from the top of the weather.
import shading { Vec2, abs, vec2 }

pub const shore_y: F32 = 90
pub const vent: Vec2 = vec2(0, 67)
pub const crater_radius: F32 = 3.5

// The slopes are steepest at the crater's rim, and level out toward the shore.
pub fn surface_y(x: F32) -> F32 {
  run = max(abs(x) - crater_radius, 0) / 27
  shore_y - (shore_y - vent.y) / (1 + run + run * run * 0.8)
}

pub fn is_underground(at: Vec2) -> Bool { at.y > surface_y(at.x) }
