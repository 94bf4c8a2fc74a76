// The buttons along the top, and the page's shortcuts.
import icons { Icon }
import widgets/shortcuts { Command }
import widgets/tooltips { Tooltips }
import ./blast
import ./replay
import ./session
import ./speaker

type Control = blast | charges | thunder | replay | play | step_back | step_on

const commands: List<Command<Control>> = [
  Command { id: Control.blast, label: "Blast", keys: "b" },
  Command { id: Control.charges, label: "Charges", keys: "c" },
  Command { id: Control.thunder, label: "Thunder", keys: "t" },
  Command { id: Control.replay, label: "Replay", keys: "r" },
]

const replay_commands: List<Command<Control>> = [
  Command { id: Control.play, label: "Play or pause", keys: "space" },
  Command { id: Control.step_back, label: "Step back", keys: "left" },
  Command { id: Control.step_on, label: "Step on", keys: "right" },
]

var listener = shortcuts.Listener()

pub fn press_key(event: KeyEvent) {
  available = if replay.is_open { commands + replay_commands } else { commands }

  // The listener hears repeats too, or a Space that's held would press the button in focus.
  control = @listener.press(event, available) else return
  if event.repeat and control is not :step_back | :step_on { return }
  match control {
    :blast => blast.set_off()
    :charges => session.toggle_charges()
    :thunder => speaker.toggle()
    :replay => replay.toggle()
    :play => replay.play_or_pause()
    :step_back => replay.step_by(-1)
    :step_on => replay.step_by(1)
  }
}

// As a shortcut, Escape would need a second press whenever a tooltip was showing.
task leave_replay {
  run while replay.is_open

  await Window.wait_for_key("Escape")
  replay.close()
}

pub view Controls() {
  <div class="controls row">
    <button
      data-tip="Set off an explosion in the crater"
      data-tip-keys="B"
      aria-disabled={blast.set_off.running or replay.is_open}
      on.click={blast.set_off()}
    >
      <Icon name={icons.flame}/>"Blast"
    </button>
    <button
      data-tip="See the grains' charges and their field"
      data-tip-keys="C"
      aria-pressed={session.shows_charges}
      on.click={session.toggle_charges()}
    >
      <Icon name={icons.zap}/>"Charges"
    </button>
    <button
      data-tip="Hear each bolt"
      data-tip-keys="T"
      aria-pressed={speaker.is_on}
      on.click={speaker.toggle()}
    >
      <Icon name={if speaker.is_on { icons.volume_2 } else { icons.volume_x }}/>"Thunder"
    </button>
    <button
      data-tip="Stop the storm, and study its latest bolt"
      data-tip-keys="R"
      aria-pressed={replay.is_open}
      disabled={replay.reel.count == 0}
      on.click={replay.toggle()}
    >
      <Icon name={icons.history}/>"Replay"
    </button>
  </div>
  <Tooltips/>
}
