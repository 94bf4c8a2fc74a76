// The arrow keys stand in for a pointer that's pressed at the top of the updraft, and dragged.
import shading { Vec2, vec2 }
import ./replay
import ./storm/updraft { Hand }

// This is in the world's units a second.
const speed: F32 = 60

// Browsers keep this id for whatever isn't a pointing device.
const id = -1

var held = Set<Text>()
pub var hand: Hand? = none

table heading_of(key: Str) -> Vec2? {
  "ArrowLeft"  => vec2(-1, 0)
  "ArrowRight" => vec2(1, 0)
  "ArrowUp"    => vec2(0, -1)
  "ArrowDown"  => vec2(0, 1)
  else         => none
}

pub fn press(event: KeyEvent) {
  // These are the browser's shortcuts, and a Mac reports no key that's let go under Command.
  if event.alt or event.ctrl or event.meta {
    @held.clear()
  } else if heading_of(event.key) is not none and not replay.is_open {
    event.prevent_default()
    @held.add(event.key)
  }
}

pub fn let_go(event: KeyEvent) { _ = @held.swap_remove(event.key) }

// A key that's let go in another window is never reported.
task let_go_on_leaving {
  loop {
    await Window.wait_for(["blur"])
    @held.clear()
  }
}

pub fn glide(seconds: F32) {
  var at = @hand?.at else updraft.resting_aim
  for key in @held {
    at += (heading_of(key) else panic("only arrows are held")) * (speed * seconds)
  }

  @hand = if @held.is_empty() {
    none
  } else {
    Hand { at: updraft.within_reach(at), is_pressed: true, id }
  }
}
