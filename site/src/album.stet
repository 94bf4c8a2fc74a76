// The photographs that have been taken tonight. The shutter is still open on the last one.
import browser
import ./picture/photograph { Photograph }

// With more flashes than this, a picture turns into a white tangle.
const flashes_per_exposure = 8

// Each takes up to 13 MB of the GPU's memory.
const most_exposures = 12

pub data Exposure { number: Int, photograph: Photograph, flashes: Int = 0 }

pub var exposures: List<Exposure> = []

pub fn clear() { @exposures.clear() }

// Closes the shutter, and opens it on a fresh plate that has the canvas's shape.
pub fn wind_on(canvas: HTMLCanvasElement) {
  number = (@exposures.last()?.number else 0) + 1
  if @exposures.size == most_exposures { _ = @exposures.remove(0) }
  @exposures.push(Exposure { number, photograph: Photograph(canvas.width, canvas.height) })
}

// A picture stays on show until a flash needs a new one, because it's full or because the window
// now shows another part of the sky.
pub fn count_flash(canvas: HTMLCanvasElement) {
  latest = @exposures.last() else panic("the shutter is always open")
  if latest.flashes == flashes_per_exposure or not latest.photograph.has_shape_of(canvas) {
    wind_on(canvas)
  }

  @exposures[@exposures.size - 1].flashes += 1
}

pub fn Exposure.caption(self) -> Text { "No. {@number} · {@flashes.with_noun("flash", "flashes")}" }
