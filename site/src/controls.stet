// The buttons along the top, and their keys.
import icons { Icon }
import widgets/shortcuts { Command }
import widgets/tooltips { Tooltips }
import ./replay
import ./session
import ./speaker

type Control = blast | charges | thunder | replay

const commands = [
  Command { id: Control.blast, label: "Blast", keys: "b" },
  Command { id: Control.charges, label: "Charges", keys: "c" },
  Command { id: Control.thunder, label: "Thunder", keys: "t" },
  Command { id: Control.replay, label: "Replay", keys: "r" },
]

var listener = shortcuts.Listener()

pub fn press_key(event: KeyEvent) {
  if event.repeat { return }
  control = @listener.press(event, commands) else return
  match control {
    :blast => session.blast()
    :charges => session.toggle_charges()
    :thunder => speaker.toggle()
    :replay => replay.toggle()
  }
}

pub view Controls() {
  <div class="controls row">
    <button
      data-tip="Set off an explosion in the crater"
      data-tip-keys="B"
      aria-disabled={session.blast.running}
      on.click={session.blast()}
    >
      <Icon name={icons.flame}/>"Blast"
    </button>
    <button
      data-tip="See the grains' charges and their field"
      data-tip-keys="C"
      aria-pressed={session.shows_charges}
      on.click={session.toggle_charges()}
    >
      <Icon name={icons.zap}/>"Charges"
    </button>
    <button
      data-tip="Hear each bolt"
      data-tip-keys="T"
      aria-pressed={speaker.is_on}
      on.click={speaker.toggle()}
    >
      <Icon name={if speaker.is_on { icons.volume_2 } else { icons.volume_x }}/>"Thunder"
    </button>
    <button
      data-tip="Stop the storm, and study its latest bolt"
      data-tip-keys="R"
      aria-pressed={replay.is_open}
      disabled={replay.reel.count == 0}
      on.click={replay.toggle()}
    >
      <Icon name={icons.history}/>"Replay"
    </button>
  </div>
  <Tooltips/>
}
