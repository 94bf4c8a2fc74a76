// The grains themselves. Large ones leave the vent red hot, and cool as they fly.
import shading { Quad, Rgb, Rgba, Vec2, exp, mix, rgb, smoothstep }
import ../storm/grain { Grain, large_size }
import ./patterns { distance_to_line }
import ./stage { Stage }

// Each grain is drawn as a streak, as far as it flies in this many seconds.
const blur_seconds: F32 = 0.05

fn tail(grain: Grain) -> Vec2 { grain.at - grain.velocity * min(grain.age, blur_seconds) }

fn radius(stage: Stage, grain: Grain) -> F32 {
  max(0.1 + grain.size.powi(6) * 0.16, stage.pixel * 1.2)
}

pub fn quad(stage: Stage, grain: Grain) -> Quad {
  Quad.stroke(tail(grain), grain.at, radius(stage, grain))
}

pub fn color_at(stage: Stage, grain: Grain, at: Vec2) -> Rgba {
  distance = distance_to_line(at, tail(grain), grain.at)
  heat_glow(grain).with_alpha(smoothstep(radius(stage, grain), 0, distance))
}

// The larger a grain is, the longer it stays hot.
fn heat_glow(grain: Grain) -> Rgb {
  heat = exp(-grain.age / mix(0.2, 3.6, smoothstep(large_size, 1, grain.size).powi(3)))
  rgb(heat.powi(2) * 5, heat.powi(3) * 1.7, heat.powi(5) * 0.4)
}
