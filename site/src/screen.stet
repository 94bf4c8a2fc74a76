// The canvas that shows the world, and the GPU that draws on it.
import browser
import gpu
import graphics

// The plume is soft, so more pixels than this would only cost frames.
const most_pixels = 2_400_000

// A GPU is `interrupted` if the page has had one, and `missing` if it never has.
pub type GpuStatus = awaited | missing | running | interrupted

pub var gpu_status = GpuStatus.awaited
pub var canvas: HTMLCanvasElement? = none

pub fn show_on(element: HTMLCanvasElement) { @canvas = element }

pub fn fit_window(element: HTMLCanvasElement) { graphics.resize_to_display(element, most_pixels) }

// A browser may take its GPU away, as after a long sleep, and then have none for a while.
pub fn find_gpus(on_loss: fn()) {
  loop {
    if await gpu.start() {
      @gpu_status = :running
      await gpu.lost()
      @gpu_status = :interrupted
      on_loss()
    } else if @gpu_status is :awaited {
      @gpu_status = :missing
    }

    await sleep(2s)
  }
}
