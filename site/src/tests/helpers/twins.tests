// A twin is a storm that a test steps by itself. It has the page's seed, so it says where to look.
import shading { Vec2, vec2 }
import ../../picture/patterns { distance_to_line }
import ../../picture/stage
import ../../session
import ../../storm/storm { Recording, Storm, step_seconds }
import ../../storm/strike { Strike }
import ../../storm/updraft { Hand }
import ./world { height, width }

// The same storm as the page has when it opens.
pub fn twin_storm(seed: u32 = 1) -> Storm {
  var twin = Storm(seed)
  for _ in 0..session.head_start_steps { _ = twin.step() }
  twin
}

// `open_world` itself takes nine steps.
pub fn twin_of_open_world() -> Storm {
  var twin = twin_storm()
  for _ in 0..9 { _ = twin.step() }
  twin
}

// The page's storm, if the pointer is pressed at this pixel straight after `open_world`.
pub fn twin_held_at(x: F32, y: F32) -> Storm {
  var twin = twin_of_open_world()
  camera = stage.camera_for(F32(width) / F32(height))
  at = camera.top_left + camera.size * vec2(x, y) / vec2(width, height)
  twin.point(Hand { at, is_pressed: true }, step_seconds)
  twin
}

pub fn next_strike(edit twin: Storm) -> Strike {
  loop {
    if twin.step() is some(strike) { return strike }
  }
}

// The first bolts of `/?seed=3`.
pub fn twin_recordings(count: Size) -> List<Recording> {
  var twin = twin_storm(seed: 3)
  List.filled_by(count, _ => {
    strike = next_strike(edit twin)
    twin.record(strike)
  })
}

// Some places along a bolt's main channels.
pub fn trunk_of(strike: Strike) -> List<Vec2> {
  trunk = strike.jumps.filter(jump => jump.load > 60)
  List.filled_by(10, k => trunk[k * trunk.size / 10].from)
}

pub fn first_trunk(seed: u32 = 1) -> List<Vec2> {
  var twin = twin_storm(seed: seed)
  trunk_of(next_strike(edit twin))
}

// The places on one bolt's main channels that are clear of the other bolts', and of the crater's
// glare.
pub fn places_only_on(strikes: [Strike], which: Int) -> List<Vec2> {
  others = (strikes[..which] + strikes[which + 1..]).flat_map(
    strike => strike.jumps.filter(jump => jump.load > 3)
  )
  trunk = strikes[which].jumps.filter(jump => jump.load > 60).map(jump => jump.to)
  trunk.filter(at => at.y < 62 and others.all(jump => distance_to_line(at, jump.from, jump.to) > 1))
}
