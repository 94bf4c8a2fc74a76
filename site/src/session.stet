// The page's state, and the loop that moves and draws the world.
import browser
import router
import tab
import ./arrows
import ./blast
import ./photographs
import ./picture/painter { Painter }
import ./pointer
import ./reel { Scene }
import ./replay
import ./saving
import ./screen
import ./speaker
import ./storm/storm { Reading, Storm, step_seconds }

// The eruption is already under way when the page opens.
pub const head_start_steps = 480

// On a slower screen than this allows for, the storm slows down.
pub const most_steps_a_frame = 4

// Figures that changed more often than this would be a blur.
const reading_ms = 200.0

// Which button has asked for the film to wind on. It's `at_once` when it can't wait for frames.
type Winding = unasked | for_new_exposure | for_keep | at_once

pub var reading: Reading? = none
pub var shows_charges = false
var winding = Winding.unasked
var is_about_to_flash = false

pub fn start_new_exposure() {
  if @winding is not :for_keep { @winding = :for_new_exposure }
}

// A hidden tab gets no frames, a slow one gets few, and a replay's are no use. New exposure can
// wait for a replay to end, but a choice has to be stored.
task limit_wait_for_frames {
  run while @winding is :for_keep or (@winding is :for_new_exposure and not replay.is_open)

  await race(() => sleep(1s), () => { await until not tab.visible or replay.is_open })
  @winding = :at_once
}

// Keeping the photograph that's exposing finishes it. That doesn't wait for a frame, which might
// bring another bolt, unless one that has been counted has yet to reach the plate.
pub fn toggle_keep() {
  claim before photographs.wind_on(_) { photographs.is_exposing_kept returned true }

  photographs.toggle_keep()
  if photographs.is_exposing_kept() and screen.canvas is some(canvas) {
    @winding = :for_keep
    wind_on_if_due(canvas)
  }
}

pub fn toggle_charges() { @shows_charges = not @shows_charges }

// An eruption lasts as long as its GPU.
task forget_with_gpu {
  await screen.find_gpus(() => {
    @reading = none
    photographs.lose_plates()
    @winding = :unasked
    replay.forget()
    saving.forget_scenes()
  })
}

task play {
  run while screen.gpu_status is :running and screen.canvas is some(canvas)

  var storm = start_storm(), painter = Painter()
  await until photographs.is_restored
  @reading = storm.reading()
  screen.fit_window(canvas)
  photographs.wind_on(canvas)

  var last_frame = await Window.next_frame(), unspent = step_seconds / 4
  loop {
    now = await next_frame_unless_hurried() else {
      wind_on_at_once(storm, painter, canvas)
      continue
    }

    before = replace(edit last_frame, now)
    seconds = F32((now - before) / 1000)
    if (now / reading_ms).floor() > (before / reading_ms).floor() { @reading = storm.reading() }
    screen.fit_window(canvas)
    saving.draw_wanted_scene(painter, canvas)
    replay.play_for((now.floor() - before.floor()).to_int_clamped())
    show_frame(replay.scene, edit storm, edit painter, edit unspent, seconds, canvas)
  }
}

fn next_frame_unless_hurried() -> F64? {
  await race(
    () => some(await Window.next_frame()),
    () => {
      await until @winding is :at_once
      none
    },
  )
}

// `unspent` is the time that's left over from the storm's steps.
fn show_frame(
  replayed: Scene?,
  edit storm: Storm,
  edit painter: Painter,
  edit unspent: F32,
  seconds: F32,
  canvas: HTMLCanvasElement,
) {
  // In a replay, the storm and its flashes wait, and there's nothing to photograph or to hear.
  claim if replayed is not none {
    identical(storm, old storm)
      and identical(unspent, old unspent)
      and painter.has_flashes_of(old painter)
      and photographs.exposing never called
      and photographs.wind_on never called
      and speaker.play_thunder never called
  }

  if replayed is some(scene) {
    painter.fade_map(seconds, @shows_charges)
    replay.draw(scene, painter, canvas)
    return
  }

  follow_hand(edit storm, seconds)

  // Steps are all the same length. A hidden tab gets no frames, so the gap is limited.
  unspent = min(unspent + seconds, (F32(most_steps_a_frame) + 0.25) * step_seconds)
  while unspent >= step_seconds {
    step(edit storm, edit painter, canvas)
    unspent -= step_seconds
  }

  draw(storm, painter, canvas)
}

// An address such as /?seed=7 always gives the same eruption.
fn start_storm() -> Storm {
  var storm = Storm(u32.wrap(router.query("seed")?.to_int() else Random.below(1_000_000)))
  for _ in 0..head_start_steps { _ = storm.step() }
  storm
}

fn follow_hand(edit storm: Storm, seconds: F32) {
  // The pointer may be anywhere by now, and mustn't stir the air on its way there.
  if replay.has_just_ended() {
    storm.point(none, seconds)
    storm.point(arrows.hand else pointer.hand, seconds)
  }

  arrows.glide(seconds)
  storm.point(arrows.hand else pointer.hand, seconds)
}

fn step(edit storm: Storm, edit painter: Painter, canvas: HTMLCanvasElement) {
  // A step with a bolt makes one flash of it, which the album counts, and any other step makes
  // none.
  claim after Storm.step returned some(_) {
    Painter.add_flash called and photographs.count_flash called
  }

  claim before Painter.add_flash(_, shown, _) {
    last Storm.step returned some(struck) and identical(shown, struck)
  }

  claim before photographs.count_flash(_) { Storm.step returned some(_) }
  claim Painter.add_flash.calls.size <= 1 and photographs.count_flash.calls.size <= 1

  // That bolt, and no other, is remembered for a replay.
  claim after Storm.step returned some(_) { replay.remember called }
  claim before replay.remember(recording) {
    last Storm.step returned some(struck) and identical(recording.strike, struck)
  }

  claim replay.remember.calls.size <= 1

  if blast.has_just_been_set_off() { storm.blast() }
  painter.step(step_seconds, @shows_charges)
  strike = storm.step() else return
  painter.add_flash(strike, replay.prefers_less_motion())
  photographs.count_flash(canvas)
  replay.remember(storm.record(strike))
  speaker.play_thunder(strike)
}

fn draw(storm: Storm, painter: Painter, canvas: HTMLCanvasElement) {
  (plate, flashes) = photographs.exposing()
  painter.draw(canvas, storm.snapshot(), plate, flashes)
  @is_about_to_flash = painter.is_about_to_flash()
  wind_on_if_due(canvas)
}

// The plate gets its bolt early, and the storm and its own flash go on as they would have.
fn wind_on_at_once(storm: Storm, painter: Painter, canvas: HTMLCanvasElement) {
  if painter.is_about_to_flash() {
    latest =
      replay.reel.recordings.last() else panic("each flash's bolt is remembered for a replay")
    draw(storm, painter.at_peak_of(latest.strike, replay.prefers_less_motion()), canvas)
  } else {
    draw(storm, painter, canvas)
  }
}

fn wind_on_if_due(canvas: HTMLCanvasElement) {
  // A bolt that has been counted has to reach its plate first.
  if @winding is not :unasked and not @is_about_to_flash {
    @winding = :unasked
    photographs.wind_on(canvas)
  }
}
