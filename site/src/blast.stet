// The Blast button, and its rest between presses.
import ./replay

var is_wanted = false

// The volcano takes a few seconds to build up pressure again, not counting those spent in replays.
pub action set_off() {
  skip if running

  if replay.is_open { return }
  @is_wanted = true
  var rest = 4s
  while rest > 0s {
    await until not replay.is_open
    since = Clock.monotonic()
    await race(() => sleep(rest), () => { await until replay.is_open })
    rest -= Clock.monotonic() - since
  }
}

// Whether one has been set off since this was last asked.
pub fn has_just_been_set_off() -> Bool { replace(edit @is_wanted, false) }
