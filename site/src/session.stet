// The page's state, and the loop that moves and draws the world.
import browser
import gpu
import graphics
import router
import shading { vec2 }
import ./album
import ./picture/painter { Painter }
import ./picture/stage
import ./speaker
import ./storm/storm { Reading, Storm, step_seconds }
import ./storm/updraft { Hand }

// The plume is soft, so more pixels than this would only cost frames.
const most_pixels = 2_400_000

// The eruption is already under way when the page opens.
pub const head_start_steps = 480

// Figures that changed more often than this would be a blur.
const reading_ms = 200.0

pub var has_gpu: Bool? = none
pub var reading: Reading? = none
pub var shows_charges = false
var wants_blast = false
var hand: Hand? = none
var wants_new_exposure = false
var screen: HTMLCanvasElement? = none

pub fn show_on(canvas: HTMLCanvasElement) { @screen = canvas }

pub fn start_new_exposure() { @wants_new_exposure = true }

pub fn toggle_charges() { @shows_charges = not @shows_charges }

// The volcano takes a few seconds to build up pressure again.
pub action blast() {
  skip if running

  @wants_blast = true
  await sleep(4s)
}

pub fn press(event: PointerEvent) {
  @hand = Hand { at: place_of(event), is_pressed: event.button == 0 }
}

pub fn move(event: PointerEvent) {
  @hand = Hand { at: place_of(event), is_pressed: @hand?.is_pressed == true }
}

// The hand is forgotten, so that a finger that lands elsewhere doesn't stir the air on its way.
pub fn let_go() { @hand = none }

fn place_of(event: PointerEvent) -> shading.Vec2 {
  size = vec2(F32(max(event.width, 1)), F32(max(event.height, 1)))
  camera = stage.camera_for(size.x / size.y)
  camera.top_left + camera.size * vec2(F32(event.x), F32(event.y)) / size
}

// A browser may take its GPU away, as after a long sleep, and then have none for a while.
task find_gpu {
  loop {
    @has_gpu = await gpu.start()
    if @has_gpu == true {
      await gpu.lost()
      @has_gpu = none
      album.clear()
    }

    await sleep(2s)
  }
}

task play {
  run while @has_gpu == true and @screen is some(canvas)

  var storm = Storm(choose_seed())
  for _ in 0..head_start_steps { _ = storm.step() }
  @reading = storm.reading()
  var painter = Painter()
  graphics.resize_to_display(canvas, most_pixels)
  album.wind_on(canvas)
  var last_frame = await Window.next_frame(), unspent = step_seconds / 4
  loop {
    now = await Window.next_frame()

    // Steps are all the same length. A hidden tab gets no frames, so the gap is limited.
    seconds = F32((now - last_frame) / 1000)
    unspent = min(unspent + seconds, 4.25 * step_seconds)
    if (now / reading_ms).floor() != (last_frame / reading_ms).floor() {
      @reading = storm.reading()
    }

    last_frame = now
    storm.point(@hand, seconds)
    if replace(edit @wants_blast, false) { storm.blast() }
    while unspent >= step_seconds {
      painter.step(step_seconds, @shows_charges)
      if storm.step() is some(strike) {
        painter.add_flash(strike)
        album.count_flash(canvas)
        speaker.play_thunder(strike)
      }

      unspent -= step_seconds
    }

    graphics.resize_to_display(canvas, most_pixels)
    exposure = album.exposures.last() else panic("the shutter is always open")
    painter.draw(canvas, storm.snapshot(), exposure.photograph)

    // A bolt that has been counted has to reach its plate first.
    if @wants_new_exposure and not painter.is_about_to_flash() {
      @wants_new_exposure = false
      album.wind_on(canvas)
    }
  }
}

// An address such as /?seed=7 always gives the same eruption.
fn choose_seed() -> u32 {
  u32.wrap(router.query("seed")?.to_int() else Random.below(1_000_000))
}
