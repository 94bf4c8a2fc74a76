// The photographs that have been taken tonight. The shutter is still open on the last one.
import browser
import ./picture/photograph { Photograph }

// With more flashes than this, a picture turns into a white tangle.
const flashes_per_exposure = 8

// Each takes up to 13 MB of the GPU's memory.
const most_exposures = 12

pub data Exposure { number: Int, photograph: Photograph, flashes: Int = 0 }

// `open_at` is the number of the picture that someone is looking at.
type Album { exposures: List<Exposure> = [], open_at: Int? = none }
  // That picture is never thrown away.
  claim if @open_at is some(number) {
    any exposure in @exposures { exposure.number == number }
  }

fn Album.add(edit self, photograph: Photograph) {
  claim @open_at == old @open_at

  number = (@exposures.last()?.number else 0) + 1
  if @exposures.size == most_exposures {
    _ = @exposures.remove(if @exposures[0].number == @open_at { 1 } else { 0 })
  }

  @exposures.push(Exposure { number, photograph })
}

fn Album.turn_to(edit self, index: Int) { @open_at = @exposures[index].number }

fn Album.close(edit self) { @open_at = none }

fn Album.count_flash(edit self) { @exposures[@exposures.size - 1].flashes += 1 }

var album = Album {}

pub live exposures = @album.exposures
pub live open_index = @exposures.find_where(exposure => exposure.number == @album.open_at)

pub fn turn_to(index: Int) { @album.turn_to(index) }

pub fn close() { @album.close() }

pub fn clear() { @album = Album {} }

// Closes the shutter, and opens it on a fresh plate that has the canvas's shape.
pub fn wind_on(canvas: HTMLCanvasElement) { @album.add(Photograph(canvas.width, canvas.height)) }

// A picture stays on show until a flash needs a new one, because it's full or because the window
// now shows another part of the sky.
pub fn count_flash(canvas: HTMLCanvasElement) {
  latest = @exposures.last() else panic("the shutter is always open")
  if latest.flashes == flashes_per_exposure or not latest.photograph.has_shape_of(canvas) {
    wind_on(canvas)
  }

  @album.count_flash()
}

pub fn Exposure.caption(self) -> Text { "No. {@number} · {@flashes.with_noun("flash", "flashes")}" }
