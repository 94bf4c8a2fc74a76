// The replay's state. It has its own copy of each bolt's moment, and knows nothing of the live
// storm.
import browser
import ./photographs
import ./picture/painter { Painter }
import ./picture/plate { Plate }
import ./reel { Reel, Scene }
import ./storm/storm { Recording }
import ./storm/strike { Progress }

pub var reel = Reel()
var has_ended = false

pub live scene = @reel.scene()
pub live is_open = @reel.open_at is not none

pub fn prefers_less_motion() -> Bool { Window.matches_media("(prefers-reduced-motion: reduce)") }

pub fn remember(take recording: Recording) {
  proved require recording.is_truthful()

  @reel.add(recording)
}

pub fn forget() { @reel = Reel() }

pub fn toggle() {
  if @is_open {
    close()
  } else if @reel.count > 0 and photographs.open_index is none {
    turn_to(@reel.recordings.size - 1)
  }
}

pub fn turn_to(index: Size) { @reel.open(index, not prefers_less_motion()) }

pub fn close() {
  @reel.close()
  @has_ended = true
}

// Whether a replay has ended since this was last asked.
pub fn has_just_ended() -> Bool { replace(edit @has_ended, false) }

pub fn play_for(ms: Size) { @reel.play_for(ms) }

pub fn play_or_pause() { @reel.play_or_pause() }

pub fn seek(progress: Progress) { @reel.seek(progress) }

pub fn step_by(steps: Int) { seek((@reel.progress() + steps).clamp(0, 100)) }

pub fn draw(shown: Scene, painter: Painter, canvas: HTMLCanvasElement, copy_to: Plate? = none) {
  painter.draw_replay(
    canvas,
    shown.still().snapshot,
    shown.recording.strike,
    shown.progress,
    prefers_less_motion(),
    copy_to,
  )
}
