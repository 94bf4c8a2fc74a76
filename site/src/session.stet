// The page's state, and the loop that moves and draws the world.
import browser
import gpu
import graphics
import router
import ./picture/painter { Painter }
import ./storm/storm { Storm, step_seconds }

// The plume is soft, so more pixels than this would only cost frames.
const most_pixels = 2_400_000

// The eruption is already under way when the page opens.
pub const head_start_steps = 480

pub var has_gpu: Bool? = none
pub var flash_count = 0
var screen: HTMLCanvasElement? = none

pub fn show_on(canvas: HTMLCanvasElement) { @screen = canvas }

// A browser may take its GPU away, as after a long sleep, and then have none for a while.
task find_gpu {
  loop {
    @has_gpu = await gpu.start()
    if @has_gpu == true {
      await gpu.lost()
      @has_gpu = none
    }

    await sleep(2s)
  }
}

task play {
  run while @has_gpu == true and @screen is some(canvas)

  var storm = Storm(choose_seed())
  for _ in 0..head_start_steps { _ = storm.step() }
  var painter = Painter()
  var last_frame = await Window.next_frame(), unspent = step_seconds / 4
  loop {
    now = await Window.next_frame()

    // Steps are all the same length. A hidden tab gets no frames, so the gap is limited.
    unspent = min(unspent + F32((now - last_frame) / 1000), 4.25 * step_seconds)
    last_frame = now
    while unspent >= step_seconds {
      painter.step(step_seconds)
      if storm.step() is some(strike) {
        painter.add_flash(strike)
        @flash_count += 1
      }

      unspent -= step_seconds
    }

    graphics.resize_to_display(canvas, most_pixels)
    painter.draw(canvas, storm.snapshot())
  }
}

// An address such as /?seed=7 always gives the same eruption.
fn choose_seed() -> u32 { u32.wrap(router.query("seed")?.to_int() else Random.below(1_000_000)) }
