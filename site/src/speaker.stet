// Plays the thunder, once it has been asked for.
import browser
import ./replay
import ./storm/strike { Strike }
import ./thunder

pub var is_on = false
var audio: AudioContext? = none

// A clap can be five seconds on its way, so nothing may be left playing once thunder is off.
tested claim @is_on or @audio is none

// A browser allows sound only after a click or a key press.
pub fn toggle() {
  @is_on = not @is_on
  if @audio.take() is some(context) { silence(context) }
  if @is_on and window.supports("AudioContext") { @audio = AudioContext() }
}

action silence(context: AudioContext) {
  overlap if running

  await context.close()
}

// A clap that's on its way waits with the storm, so that a replay is silent.
task wait_out_replay {
  restart on replay.is_open

  context = @audio else return

  // These fail only if thunder has been switched off meanwhile.
  (if replay.is_open { await context.suspend() } else { await context.resume() }) catch _ {}
}

pub fn play_thunder(strike: Strike) {
  if not @is_on { return }
  context = @audio else return
  samples = thunder.samples(strike)
  if samples.is_empty() { return }

  buffer = AudioBuffer(length: samples.size, sample_rate: thunder.samples_a_second)
  buffer.copy_to_channel(samples, 0)
  source = AudioBufferSourceNode(context, buffer: buffer)
  side = StereoPannerNode(context, pan: F64(strike.jumps[0].from.x / 120))
  source.connect(side)
  side.connect(context.destination)
  source.start()
}
