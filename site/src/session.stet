// The page's state, and the loop that moves and draws the world.
import browser
import gpu
import graphics
import ./picture/painter

// The plume is soft, so more pixels than this would only cost frames.
const most_pixels = 2_400_000

pub var has_gpu: Bool? = none
var screen: HTMLCanvasElement? = none

pub fn show_on(canvas: HTMLCanvasElement) { @screen = canvas }

// A browser may take its GPU away, as after a long sleep, and then have none for a while.
task find_gpu {
  loop {
    @has_gpu = await gpu.start()
    if @has_gpu == true {
      await gpu.lost()
      @has_gpu = none
    }

    await sleep(2s)
  }
}

task play {
  run while @has_gpu == true and @screen is some(canvas)

  first_frame = await Window.next_frame()
  loop {
    now = await Window.next_frame()
    graphics.resize_to_display(canvas, most_pixels)
    painter.draw(canvas, F32((now - first_frame) / 1000))
  }
}
