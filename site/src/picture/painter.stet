// Puts the picture together, from far to near.
import browser
import graphics { Frame, RenderPass, Texture }
import shading { Rgb, Vec2, black, exp, transparent }
import ../storm/land
import ./lake
import ./sky
import ./stage { Stage, camera_for }
import ./volcano

pub fn draw(canvas: HTMLCanvasElement, time: F32) {
  var frame = Frame.new(canvas)
  camera = camera_for(F32(frame.width) / F32(frame.height))
  stage = Stage { camera, pixel: camera.size.y / F32(frame.height), time }
  scene = frame.render_to_texture(
    frame.width,
    frame.height,
    transparent,
    (edit pass) => draw_scene(edit pass, stage),
  )
  frame.render_to_screen(black, (edit pass) => {
    pass.camera = camera
    pass.fill(pixel => finish(stage, scene, pixel.position_2d()))
  })
}

fn draw_scene(edit pass: RenderPass, stage: Stage) {
  pass.camera = stage.camera
  pass.fill(pixel => {
    at = pixel.position_2d()
    volcano.behind_ranges(stage, sky.color_at(stage, at), at)
  })

  pass.fill_with_alpha(:alpha, pixel => volcano.color_at(stage, pixel.position_2d()))
}

fn finish(stage: Stage, scene: Texture, at: Vec2) -> Rgb {
  light = if at.y > land.shore_y {
    lake.color_at(stage, scene, at)
  } else {
    scene.sample(stage.uv_of(at)).rgb()
  }

  light.map(film_curve)
}

// Lets bright colors fade gently to white.
fn film_curve(light: F32) -> F32 { 1 - exp(-light * 1.4) }
