import ./session { head_start_steps }
import ./storm/storm { Storm }

// The reel that `/?seed=3` has after this many seconds.
fn reel_after(seconds: Int) -> Reel {
  var storm = Storm(3), reel = Reel()
  for _ in 0..head_start_steps { _ = storm.step() }
  for _ in 0..seconds * 60 {
    if storm.step() is some(strike) { reel.add(storm.record(strike)) }
  }

  reel
}

fn scene_of(reel: Reel) -> Scene { reel.scene() else panic("a bolt is open") }

test "a bolt's caption counts the grains reached, and its charges move only at 100 (seed 3)" {
  set_time_limit(2m)
  var reel = reel_after(7)
  expect reel.scene() is none
  reel.open(3, false)
  for (progress, reached) in [(0, 1), (25, 101), (50, 227), (75, 463), (99, 579), (100, 580)] {
    reel.seek(progress)
    scene = scene_of(reel)
    expect scene.caption() == "Bolt 4 · to the ground · {reached} of 580 grains"
    expect scene.still().reading.small_grains == if progress < 100 { -155_700 } else { -124_135 }
  }
}

test "the last eight bolts are remembered, under their own numbers (seed 3)" {
  set_time_limit(2m)
  var reel = reel_after(22)
  captions = List.filled_by(reel.recordings.size, index => {
    reel.open(index, false)
    scene_of(reel).caption()
  })

  expect captions.size == 8
  expect captions[0] == "Bolt 4 · to the ground · 1 of 580 grains"
  expect captions[2] == "Bolt 6 · in the cloud · 1 of 716 grains"
  expect captions[7].starts_with("Bolt 11 ") and captions[7].ends_with(" 1 of 397 grains")
}

test "at any frame rate, a bolt plays evenly to 100 in five seconds, and can then start again" {
  set_time_limit(2m)
  frame_ms = each(7, 16, 50, 900)
  var reel = reel_after(3)
  reel.open(0, true)
  for elapsed in 0..7000 by frame_ms {
    expect reel.progress() == min(elapsed / 50, 100) and reel.is_playing == (elapsed < 5000)
    reel.play_for(frame_ms)
  }

  reel.play_or_pause()
  expect reel.progress() == 0 and reel.is_playing
}

test "a bolt that's paused or moved stays put, and plays on from there" {
  set_time_limit(2m)
  var reel = reel_after(3)
  reel.open(0, true)
  reel.play_for(1020)
  reel.play_or_pause()
  reel.play_for(1000)
  expect reel.progress() == 20

  reel.play_or_pause()
  reel.play_for(30)
  expect reel.progress() == 21

  reel.seek(70)
  reel.play_for(1000)
  expect reel.progress() == 70

  reel.play_or_pause()
  reel.play_for(500)
  expect reel.progress() == 80
}
