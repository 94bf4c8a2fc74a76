// Puts the picture together, from far to near.
import browser
import gpu
import graphics { Frame, RenderPass, Sampler, Texture }
import shading { Quad, Rgb, Vec2, black, saturate, transparent }
import ../storm/land
import ../storm/storm { Snapshot, Speck }
import ../storm/strike { Progress, Strike }
import ./billows
import ./charge_map
import ./flash { Flash }
import ./lake
import ./lens
import ./marks
import ./plate { Plate }
import ./plume { Plume }
import ./sky
import ./sparks
import ./stage { Stage, camera_for }
import ./volcano
import ./watchers
import ./wisps

pub type Painter { billows: Texture, flashes: List<Flash> = [], map_strength: F32 = 0 }

pub fn Painter.new() -> Painter { Painter { billows: billows.new() } }

pub fn Painter.add_flash(edit self, strike: Strike, is_gentle: Bool) {
  @flashes.push(Flash(strike, is_gentle))
}

pub fn Painter.is_about_to_flash(self) -> Bool { @flashes.any(flash => not flash.has_blazed()) }

// Another painter, which has only this bolt's flash, at its peak.
pub fn Painter.at_peak_of(self, strike: Strike, is_gentle: Bool) -> Painter {
  flashes: List<Flash> = [Flash.at_peak(strike, is_gentle, 1)]
  Painter { billows: @billows, flashes, map_strength: @map_strength }
}

pub spec fn Painter.has_flashes_of(self, other: Painter) -> Bool {
  identical(@flashes, other.flashes)
}

pub fn Painter.step(edit self, seconds: F32, shows_charges: Bool) {
  @fade_map(seconds, shows_charges)
  for edit flash in @flashes { flash.grow_older(seconds) }
  @flashes.retain(flash => not flash.is_over())
}

pub fn Painter.fade_map(edit self, seconds: F32, shows_charges: Bool) {
  @map_strength = saturate(@map_strength + (if shows_charges { seconds } else { -seconds }) * 4)
}

// The plate takes only the latest `flash_count` flashes, which struck since its shutter opened.
pub fn Painter.draw(
  self,
  canvas: HTMLCanvasElement,
  storm: Snapshot,
  plate: Plate,
  flash_count: Int,
) {
  var frame = Frame.new(canvas)
  stage = stage_for(frame, storm, @flashes)
  var plume = Plume(edit frame, stage, @billows, storm.specks, @flashes)
  specks = gpu.Buffer.of(storm.specks)
  layers = Layers(edit frame, stage, plume, @flashes, specks)
  if @flashes.size <= flash_count {
    expose_plate(plate, stage, layers)
  } else {
    // An earlier photograph's flash is still fading, so this one gets the scene without it.
    own_flashes = @flashes[@flashes.size - flash_count..]
    own_stage = stage_for(frame, storm, own_flashes)
    plume.relight(edit frame, own_stage, own_flashes)
    expose_plate(plate, own_stage, Layers(edit frame, own_stage, plume, own_flashes, specks))
  }

  frame.render_to_screen(black, (edit pass) => @show(edit pass, stage, layers, storm, specks))
}

// A replay has none of the live storm's flashes, and goes on no plate but `copy_to`.
pub fn Painter.draw_replay(
  self,
  canvas: HTMLCanvasElement,
  storm: Snapshot,
  strike: Strike,
  progress: Progress,
  is_gentle: Bool,
  copy_to: Plate?,
) {
  var frame = Frame.new(canvas), flashes = List<Flash>()

  // A plume that stayed fully lit would wash out the map.
  if progress == 100 {
    flashes.push(Flash.at_peak(strike, is_gentle, 1 - @map_strength * 0.75))
  }

  stage = stage_for(frame, storm, flashes)
  plume = Plume(edit frame, stage, @billows, storm.specks, flashes)
  specks = gpu.Buffer.of(storm.specks)
  layers = Layers(edit frame, stage, plume, flashes, specks)
  whole = frame.render_to_texture(frame.width, frame.height, transparent, (edit pass) => {
    @show(edit pass, stage, layers, storm, specks)
    if progress < 100 {
      marks.draw(edit pass, stage, storm.specks, strike, progress, @map_strength)
    }
  })

  if copy_to is some(plate) {
    plate.texture.redraw(none, (edit pass) => fill_from(edit pass, whole))
  }

  frame.render_to_screen(black, (edit pass) => fill_from(edit pass, whole))
}

fn fill_from(edit pass: RenderPass, picture: Texture) {
  pass.fill(pixel => picture.load(pixel.column(), pixel.row()).rgb())
}

fn Painter.show(
  self,
  edit pass: RenderPass,
  stage: Stage,
  layers: Layers,
  storm: Snapshot,
  specks: gpu.Buffer<Speck>,
) {
  pass.camera = stage.camera
  pass.fill(
    pixel => lens.expose(layers.light_at(stage, pixel.position_2d()) * (1 - @map_strength * 0.6))
  )

  // The camera doesn't see these, so they're left off the photograph.
  watchers.draw(edit pass, stage)
  charge_map.draw_field(edit pass, stage, storm.potential, @map_strength)
  charge_map.draw_grains(edit pass, stage, specks, @map_strength)
  wisps.draw(edit pass, stage, storm.updraft)
}

fn stage_for(frame: Frame, storm: Snapshot, flashes: [Flash]) -> Stage {
  camera = camera_for(F32(frame.width) / F32(frame.height))
  var light: F32 = 0, weighted_origins = Vec2.zero()
  for flash in flashes {
    light += flash.light()
    weighted_origins += flash.origin * flash.light()
  }

  Stage {
    camera,
    pixel: camera.size.y / F32(frame.height),
    time: storm.time,
    force: storm.force,
    flash: light,
    flash_at: weighted_origins / max(light, 0.0001),
  }
}

fn draw_scene(
  edit pass: RenderPass,
  stage: Stage,
  plume: Plume,
  bolts: Texture,
  specks: gpu.Buffer<Speck>,
) {
  pass.camera = stage.camera
  pass.fill(pixel => {
    at = pixel.position_2d()
    volcano.behind_ranges(stage, sky.color_at(stage, at), at)
  })

  pass.fill_with_alpha(:premultiplied, pixel => plume.color_at(stage, pixel.position_2d()))
  pass.fill_with_alpha(
    :add,
    pixel => bolts.sample(pixel.uv)
      .rgb()
      .with_alpha(plume.bolt_clearness(stage, pixel.position_2d())),
  )
  sparks.draw(edit pass, stage, specks)
  pass.fill_with_alpha(:alpha, pixel => volcano.color_at(stage, pixel.position_2d()))
}

// `scene` has all that's above the shore, and `bolts` has the lightning's channels alone.
data Layers { scene: Texture, bolts: Texture, halo: Texture }

fn Layers.new(
  edit frame: Frame,
  stage: Stage,
  plume: Plume,
  flashes: [Flash],
  specks: gpu.Buffer<Speck>,
) -> Layers {
  bolts = frame.render_to_texture(frame.width, frame.height, transparent, (edit pass) => {
    pass.camera = stage.camera
    for flash in flashes { flash.draw_channel(edit pass, stage) }
  })

  scene = frame.render_to_texture(
    frame.width,
    frame.height,
    transparent,
    sampler: Sampler { repeats: false },
    (edit pass) => draw_scene(edit pass, stage, plume, bolts, specks),
  )
  Layers { scene, bolts, halo: lens.halo(edit frame, stage, scene) }
}

fn Layers.light_at(self, stage: Stage, at: Vec2) -> Rgb {
  if at.y > land.shore_y { return lake.color_at(stage, @scene, at) }
  (@scene.sample(stage.uv_of(at)) + @halo.sample(stage.uv_of(at))).rgb()
}

// The camera stops down during a flash, or the lit cloud would wash out the earlier bolts.
fn expose_plate(plate: Plate, stage: Stage, layers: Layers) {
  aperture = 0.6 / (1 + stage.flash * 3)
  plate.texture.redraw(none, (edit pass) => {
    pass.camera = plate.camera

    // The window may have changed shape since the shutter opened.
    pass.draw_quads(
      gpu.Buffer.of([stage.camera]),
      :max,
      seen => Quad.rectangle(seen.top_left + seen.size / 2, seen.size, 0),
      (pixel, _) => {
        light = layers.light_at(stage, pixel.position_2d()) * aperture
        lens.expose(light + layers.bolts.sample(pixel.uv).rgb() * 0.45).opaque()
      },
    )
  })
}
