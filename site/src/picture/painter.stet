// Puts the picture together, from far to near.
import browser
import gpu
import graphics { Frame, RenderPass, Sampler, Texture }
import shading { Rgb, Vec2, black, transparent }
import ../storm/land
import ../storm/storm { Snapshot }
import ../storm/strike { Strike }
import ./billows
import ./flash { Flash }
import ./lake
import ./lens
import ./plume { Plume }
import ./sky
import ./sparks
import ./stage { Stage, camera_for }
import ./volcano
import ./wisps

pub type Painter { billows: Texture, flashes: List<Flash> = [] }

pub fn Painter.new() -> Painter { Painter { billows: billows.new() } }

pub fn Painter.add_flash(edit self, strike: Strike) { @flashes.push(Flash(strike)) }

pub fn Painter.step(edit self, seconds: F32) {
  for edit flash in @flashes { flash.grow_older(seconds) }
  @flashes.retain(flash => not flash.is_over())
}

pub fn Painter.draw(self, canvas: HTMLCanvasElement, storm: Snapshot) {
  var frame = Frame.new(canvas)
  stage = @stage_for(frame, storm)
  plume = Plume(edit frame, stage, @billows, storm.grains, @flashes)
  bolts = frame.render_to_texture(frame.width, frame.height, transparent, (edit pass) => {
    pass.camera = stage.camera
    for flash in @flashes { flash.draw_channel(edit pass, stage) }
  })

  scene = frame.render_to_texture(
    frame.width,
    frame.height,
    transparent,
    sampler: Sampler { repeats: false },
    (edit pass) => draw_scene(edit pass, stage, plume, bolts, storm),
  )
  halo = lens.halo(edit frame, stage, scene)
  frame.render_to_screen(black, (edit pass) => {
    pass.camera = stage.camera
    pass.fill(pixel => lens.expose(light_at(stage, scene, halo, pixel.position_2d())))
  })
}

fn Painter.stage_for(self, frame: Frame, storm: Snapshot) -> Stage {
  camera = camera_for(F32(frame.width) / F32(frame.height))
  var light: F32 = 0, weighted_origins = Vec2.zero()
  for flash in @flashes {
    light += flash.light()
    weighted_origins += flash.origin * flash.light()
  }

  Stage {
    camera,
    pixel: camera.size.y / F32(frame.height),
    time: storm.time,
    force: storm.force,
    flash: light,
    flash_at: weighted_origins / max(light, 0.0001),
  }
}

fn draw_scene(edit pass: RenderPass, stage: Stage, plume: Plume, bolts: Texture, storm: Snapshot) {
  pass.camera = stage.camera
  pass.fill(pixel => {
    at = pixel.position_2d()
    volcano.behind_ranges(stage, sky.color_at(stage, at), at)
  })

  pass.fill_with_alpha(:premultiplied, pixel => plume.color_at(stage, pixel.position_2d()))
  pass.fill_with_alpha(
    :add,
    pixel => bolts.sample(pixel.uv)
      .rgb()
      .with_alpha(plume.bolt_clearness(stage, pixel.position_2d())),
  )
  pass.draw_quads(
    gpu.Buffer.of(storm.grains),
    :add,
    grain => sparks.quad(stage, grain),
    (pixel, grain) => sparks.color_at(stage, grain, pixel.position_2d()),
  )
  wisps.draw(edit pass, stage, storm.updraft)
  pass.fill_with_alpha(:alpha, pixel => volcano.color_at(stage, pixel.position_2d()))
}

fn light_at(stage: Stage, scene: Texture, halo: Texture, at: Vec2) -> Rgb {
  if at.y > land.shore_y { return lake.color_at(stage, scene, at) }
  (scene.sample(stage.uv_of(at)) + halo.sample(stage.uv_of(at))).rgb()
}
