// Runs an eruption: the loop that steps the storm and draws it, or draws a replay in its place.
import browser
import router
import ./arrows
import ./blast
import ./film
import ./photographs
import ./picture/painter { Painter }
import ./pointer
import ./reel { Scene }
import ./replay
import ./saving
import ./screen
import ./speaker
import ./storm/storm { Reading, Storm, step_seconds }

// The eruption is already under way when the page opens.
pub const head_start_steps = 480

// On a slower screen than this allows for, the storm slows down.
pub const most_steps_a_frame = 4

// A frame often lasts a whole number of steps, give or take a little. With no time left over, some
// frames would fall just short of a step and the next would catch up, so the plume would stutter.
// So this much is left over at the start, and again after a long gap.
const slack_steps: F32 = 0.25

// Figures that changed more often than this would be a blur.
const reading_ms = 200.0

pub var reading: Reading? = none
pub var shows_charges = false

pub fn toggle_charges() { @shows_charges = not @shows_charges }

// An eruption lasts as long as its GPU.
task forget_with_gpu {
  await screen.find_gpus(() => {
    @reading = none
    photographs.lose_plates()
    film.end_eruption()
    replay.forget()
    saving.forget_scenes()
  })
}

task play {
  run while screen.gpu_status is :running and screen.canvas is some(canvas)

  var storm = start_storm(), painter = Painter()
  await until photographs.is_restored
  @reading = storm.reading()
  screen.fit_window(canvas)
  film.start_eruption(canvas)

  var last_frame = await Window.next_frame(), unspent = slack_steps * step_seconds
  loop {
    now = await film.next_frame_unless_hurried() else {
      film.wind_on_in_a_hurry(storm, painter, canvas)
      continue
    }

    before = replace(edit last_frame, now)
    seconds = F32((now - before) / 1000)
    if (now / reading_ms).floor() > (before / reading_ms).floor() { @reading = storm.reading() }
    screen.fit_window(canvas)
    saving.draw_wanted_scene(painter, canvas)
    replay.play_for((now.floor() - before.floor()).to_int_clamped())
    show_frame(replay.scene, edit storm, edit painter, edit unspent, seconds, canvas)
  }
}

// `unspent` is the time that's left over from the storm's steps.
fn show_frame(
  replayed: Scene?,
  edit storm: Storm,
  edit painter: Painter,
  edit unspent: F32,
  seconds: F32,
  canvas: HTMLCanvasElement,
) {
  // In a replay, the storm and its flashes wait, and there's nothing to photograph or to hear.
  claim if replayed is not none {
    identical(storm, old storm)
      and identical(unspent, old unspent)
      and painter.has_flashes_of(old painter)
      and photographs.exposing never called
      and photographs.wind_on never called
      and speaker.play_thunder never called
  }

  if replayed is some(scene) {
    painter.fade_map(seconds, @shows_charges)
    replay.draw(scene, painter, canvas)
    return
  }

  follow_hand(edit storm, seconds)

  // Steps are all the same length. A hidden tab gets no frames, so the gap is limited.
  unspent = min(unspent + seconds, (F32(most_steps_a_frame) + slack_steps) * step_seconds)
  while unspent >= step_seconds {
    step(edit storm, edit painter, canvas)
    unspent -= step_seconds
  }

  film.draw_and_expose(storm, painter, canvas)
  film.wind_on_if_due(canvas)
}

// An address such as /?seed=7 always gives the same eruption.
fn start_storm() -> Storm {
  var storm = Storm(u32.wrap(router.query("seed")?.to_int() else Random.below(1_000_000)))
  for _ in 0..head_start_steps { _ = storm.step() }
  storm
}

fn follow_hand(edit storm: Storm, seconds: F32) {
  // The pointer may be anywhere by now, and mustn't stir the air on its way there.
  if replay.has_just_ended() {
    storm.point(none, seconds)
    storm.point(arrows.hand else pointer.hand, seconds)
  }

  arrows.glide(seconds)
  storm.point(arrows.hand else pointer.hand, seconds)
}

fn step(edit storm: Storm, edit painter: Painter, canvas: HTMLCanvasElement) {
  // A step with a bolt makes one flash of it, which the album counts, and any other step makes
  // none.
  claim after Storm.step returned some(_) {
    Painter.add_flash called and photographs.count_flash called
  }

  claim before Painter.add_flash(_, shown, _) {
    last Storm.step returned some(struck) and identical(shown, struck)
  }

  claim before photographs.count_flash() { Storm.step returned some(_) }
  claim Painter.add_flash.calls.size <= 1 and photographs.count_flash.calls.size <= 1

  // That bolt, and no other, is remembered for a replay.
  claim after Storm.step returned some(_) { replay.remember called }
  claim before replay.remember(recording) {
    last Storm.step returned some(struck) and identical(recording.strike, struck)
  }

  claim replay.remember.calls.size <= 1

  if blast.has_just_been_set_off() { storm.blast() }
  painter.step(step_seconds, @shows_charges)
  strike = storm.step() else return
  painter.add_flash(strike, replay.prefers_less_motion())
  film.count_flash(canvas)
  replay.remember(storm.record(strike))
  speaker.play_thunder(strike)
}
