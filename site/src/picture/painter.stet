// Puts the picture together, from far to near.
import browser
import gpu
import graphics { Frame, RenderPass, Texture }
import shading { Rgb, Vec2, black, exp, transparent }
import ../storm/grain { Grain }
import ../storm/land
import ../storm/storm { Snapshot }
import ./billows
import ./lake
import ./plume { Plume }
import ./sky
import ./sparks
import ./stage { Stage, camera_for }
import ./volcano

// What's kept on the GPU from frame to frame.
pub type Painter { billows: Texture }

pub fn Painter.new() -> Painter { Painter { billows: billows.new() } }

pub fn Painter.draw(self, canvas: HTMLCanvasElement, storm: Snapshot) {
  var frame = Frame.new(canvas)
  camera = camera_for(F32(frame.width) / F32(frame.height))
  stage = Stage {
    camera,
    pixel: camera.size.y / F32(frame.height),
    time: storm.time,
    force: storm.force,
  }

  plume = Plume(edit frame, stage, @billows, storm.grains)
  scene = frame.render_to_texture(
    frame.width,
    frame.height,
    transparent,
    (edit pass) => draw_scene(edit pass, stage, plume, storm.grains),
  )
  frame.render_to_screen(black, (edit pass) => {
    pass.camera = camera
    pass.fill(pixel => finish(stage, scene, pixel.position_2d()))
  })
}

fn draw_scene(edit pass: RenderPass, stage: Stage, plume: Plume, grains: [Grain]) {
  pass.camera = stage.camera
  pass.fill(pixel => {
    at = pixel.position_2d()
    volcano.behind_ranges(stage, sky.color_at(stage, at), at)
  })

  pass.fill_with_alpha(:premultiplied, pixel => plume.color_at(stage, pixel.position_2d()))
  pass.draw_quads(
    gpu.Buffer.of(grains),
    :add,
    grain => sparks.quad(stage, grain),
    (pixel, grain) => sparks.color_at(stage, grain, pixel.position_2d()),
  )
  pass.fill_with_alpha(:alpha, pixel => volcano.color_at(stage, pixel.position_2d()))
}

fn finish(stage: Stage, scene: Texture, at: Vec2) -> Rgb {
  light = if at.y > land.shore_y {
    lake.color_at(stage, scene, at)
  } else {
    scene.sample(stage.uv_of(at)).rgb()
  }

  light.map(film_curve)
}

// Lets bright colors fade gently to white.
fn film_curve(light: F32) -> F32 { 1 - exp(-light * 1.4) }
