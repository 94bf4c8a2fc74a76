// The cloud of ash. Small grains each carry a puff of it. The puffs are first piled into a relief,
// and that's lit as one surface.
import gpu
import graphics { Fragment, Frame, Texture }
import shading {
  Quad, Rgb, Rgba, Vec2, direction, exp, fract, mix, rgb, rgba, saturate, sin, smoothstep,
  transparent, vec2,
}
import ../storm/grain { Grain }
import ../storm/land
import ../storm/storm { Speck }
import ./flash { Flash }
import ./stage { Stage, firelight, flashlight, moonlight }

const toward_moon: Vec2 = vec2(-0.7, -0.7)
const shadow_steps = 10

// `turn` is the cosine and sine of the puff's angle, and `patch` is its place in the billows.
data Puff { at: Vec2, radius: F32, turn: Vec2, patch: Vec2, softness: F32, opacity: F32 }

// In `relief`, red and green say which way the surface leans, and blue is how thick the nearest
// puff is. In `shadows`, red is the moonlight that gets through, and green is the crater's.
// `lightning` is what the flashes' `draw_light` adds up to.
pub type Plume { relief: Texture, shadows: Texture, lightning: Texture }

pub fn Plume.new(
  edit frame: Frame,
  stage: Stage,
  billows: Texture,
  specks: [Speck],
  flashes: [Flash],
) -> Plume {
  puffs = gpu.Buffer.of(specks.filter_map(speck => puff_around(speck.grain)))
  relief = frame.render_to_texture(frame.width, frame.height, transparent, (edit pass) => {
    pass.camera = stage.camera
    pass.draw_quads(
      puffs,
      :alpha,
      puff => Quad.square(puff.at, puff.radius),
      (pixel, puff) => puff.relief_at(pixel, billows),
    )
  })

  shadows = frame.render_to_texture(160, 100, transparent, (edit pass) => {
    pass.camera = stage.camera
    pass.fill(pixel => shadows_at(stage, relief, pixel.position_2d()))
  })

  Plume { relief, shadows, lightning: light_of(edit frame, stage, flashes) }
}

// Lights the same cloud by other flashes, which costs far less than piling it up again.
pub fn Plume.relight(edit self, edit frame: Frame, stage: Stage, flashes: [Flash]) {
  @lightning = light_of(edit frame, stage, flashes)
}

fn light_of(edit frame: Frame, stage: Stage, flashes: [Flash]) -> Texture {
  frame.render_to_texture(160, 100, transparent, (edit pass) => {
    pass.camera = stage.camera
    for flash in flashes { flash.draw_light(edit pass) }
  })
}

// A puff swells as it ages, so fewer are needed, and two in three fade away early.
fn puff_around(grain: Grain) -> Puff? {
  phase = grain.phase()
  thinning = if fract(phase) < 0.36 {
    smoothstep(0.9, 0.05, grain.icing()).powi(2)
  } else {
    smoothstep(5, 2.5, grain.age)
  }

  if grain.is_large() or thinning <= 0 { return none }

  Puff {
    at: grain.at,
    radius: (7.6 - 5.9 * exp(-grain.age / 3) + grain.age * 0.12)
      * mix(0.65, 1.25, fract(phase * 2.9)),
    turn: direction(phase + grain.age.sqrt() * sin(phase * 3.1) * 1.3),
    patch: vec2(fract(phase * 1.3), fract(phase * 0.7) + grain.age * 0.012),
    softness: mix(0.16, 0.8, smoothstep(3, 20, grain.age)),
    opacity: thinning * smoothstep(120, 100, grain.at.x.abs()),
  }
}

fn Puff.relief_at(self, pixel: Fragment, billows: Texture) -> Rgba {
  from_center = pixel.uv * 2 - 1
  lump = pixel.sample(billows, @patch + from_center.rotate(@turn) * 0.24)
  thickness = 0.72 - from_center.length_squared() * 1.05 + lump.r * 0.75
  lean = from_center * 0.8 + lump.gb().rotate(vec2(@turn.x, -@turn.y)) * (0.8 - @softness * 0.6)
  rgba(lean.x, lean.y, thickness, smoothstep(0, @softness, thickness) * @opacity)
}

fn shadows_at(stage: Stage, relief: Texture, at: Vec2) -> Rgb {
  var moonward: F32 = 0, ventward: F32 = 0
  for k in 0..shadow_steps {
    along = (F32(k) + 0.5) / F32(shadow_steps)
    scatter = direction(F32(k) * 2.4) * (1 + along * 4)
    moonward += relief.sample(stage.uv_of(at + toward_moon * (along * 16) + scatter)).a
    ventward += relief.sample(stage.uv_of(at.mix(land.vent, along * 0.4) + scatter)).a
  }

  rgb(exp(-moonward * 0.24), exp(-ventward * 0.13), 0)
}

// The color is premultiplied.
pub fn Plume.color_at(self, stage: Stage, at: Vec2) -> Rgba {
  (relief, shadows) = (@relief.sample(stage.uv_of(at)), @shadows.sample(stage.uv_of(at)))
  (lean, thickness) =
    (relief.rg() / max(relief.a, 0.001), saturate(relief.b / max(relief.a, 0.001)))

  moon =
    moonlight * (facing(lean, toward_moon) * (shadows.r * 0.42 + 0.025) + 0.008 + thickness * 0.01)
  fire = stage.fire_at(at) * (facing(lean, (land.vent - at).normalize_or_zero()) * shadows.g * 4)

  // Near the vent, the fire inside shows through the cracks between puffs.
  cracks = firelight
    * (exp(-(at - land.vent).length() / (2.6 * stage.force.sqrt())) * 14 * exp(-thickness * 3))
  flash = lit_from_inside(@lightning.sample(stage.uv_of(at)), lean, thickness)
  ((moon + fire + cracks + flash) * relief.a).with_alpha(relief.a)
}

// Puffs in front of a bolt shine at their thin edges, and those farther off on the side that faces
// it.
fn lit_from_inside(lightning: Rgba, lean: Vec2, thickness: F32) -> Rgb {
  toward_bolt = lightning.gb() / max(lightning.r, 0.0001)
  through = exp(-thickness * 4) * lightning.r * 32
  flashlight * (lightning.r * (facing(lean, toward_bolt) * 2.6 + through))
}

// How much of a bolt shows here. It weaves in and out of the cloud, passing behind thick puffs.
pub fn Plume.bolt_clearness(self, stage: Stage, at: Vec2) -> F32 {
  depth = @relief.sample(stage.uv_of(at)).b * shading.noise(at * 0.11 + stage.time * 0.1)
  exp(-smoothstep(0.15, 0.5, depth) * 3)
}

// Light wraps a good way round a cloud, so the side that faces away isn't black.
fn facing(lean: Vec2, toward_light: Vec2) -> F32 {
  saturate(0.5 + lean.dot(toward_light) * 0.5).powi(2)
}
