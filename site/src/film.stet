// When the film winds on, which finishes one photograph and starts the next. It does so:
// - as an eruption starts;
// - at a flash that needs a fresh plate;
// - for New exposure, after the next frame;
// - for Keep on the photograph that's exposing, straight away.
// Both buttons first wait for a bolt that has been counted to reach the plate. If the frames for
// that don't come, the film is hurried, and winds on without them.
import browser
import tab
import ./photographs
import ./picture/painter { Painter }
import ./replay
import ./screen
import ./storm/storm { Storm }

// With more flashes than this, a photograph turns into a white tangle.
const most_flashes = 8

// Which button is waiting for the film to wind on, unless it can wait no longer.
type Winding = unasked | for_new_exposure | for_keep | hurried

var winding = Winding.unasked

// Whether the plate still lacked a counted bolt when it was last drawn on. Keep is pressed between
// frames, where there's no painter to ask.
var awaits_bolt = false

pub fn start_eruption(canvas: HTMLCanvasElement) { photographs.wind_on(canvas) }

pub fn end_eruption() { @winding = :unasked }

// A photograph stays on show until a flash needs a new one, because it's full or because the window
// now shows another part of the sky.
pub fn count_flash(canvas: HTMLCanvasElement) {
  (plate, flashes) = photographs.exposing()
  if flashes == most_flashes or not plate.has_shape_of(canvas) { photographs.wind_on(canvas) }
  photographs.count_flash()
}

pub fn start_new_exposure() {
  if @winding is not :for_keep { @winding = :for_new_exposure }
}

// Keep doesn't wait for a frame unless it has to, since that might bring another bolt.
pub fn toggle_keep() {
  claim before photographs.wind_on(_) { photographs.is_exposing_kept returned true }

  photographs.toggle_keep()
  if photographs.is_exposing_kept() and screen.canvas is some(canvas) {
    @winding = :for_keep
    wind_on_if_due(canvas)
  }
}

// Draws the live storm, in the window and on the plate.
pub fn draw_and_expose(storm: Storm, painter: Painter, canvas: HTMLCanvasElement) {
  (plate, flashes) = photographs.exposing()
  painter.draw(canvas, storm.snapshot(), plate, flashes)
  @awaits_bolt = painter.is_about_to_flash()
}

pub fn wind_on_if_due(canvas: HTMLCanvasElement) {
  if @winding is not :unasked and not @awaits_bolt {
    @winding = :unasked
    photographs.wind_on(canvas)
  }
}

// A hidden tab gets no frames, a slow one gets few, and a replay's are no use. New exposure can
// wait for a replay to end, but Keep's choice has to be stored.
task hurry_without_frames {
  run while @winding is :for_keep or (@winding is :for_new_exposure and not replay.is_open)

  await race(() => sleep(1s), () => { await until not tab.visible or replay.is_open })
  @winding = :hurried
}

// Returns the frame's time, or none if the film is hurried first.
pub fn next_frame_unless_hurried() -> F64? {
  await race(
    () => some(await Window.next_frame()),
    () => {
      await until @winding is :hurried
      none
    },
  )
}

// The plate gets its bolt early, and the storm and its own flash go on as they would have.
pub fn wind_on_in_a_hurry(storm: Storm, painter: Painter, canvas: HTMLCanvasElement) {
  if painter.is_about_to_flash() {
    latest = replay.reel.recordings.last() else panic("each flash's bolt is remembered")
    draw_and_expose(storm, painter.at_peak_of(latest.strike, replay.prefers_less_motion()), canvas)
  } else {
    draw_and_expose(storm, painter, canvas)
  }

  wind_on_if_due(canvas)
}
