// The last few bolts of an eruption, and how far the replay of one has got.
import ./storm/storm { Recording, Still }
import ./storm/strike { Progress }

const most_recordings = 8

// A bolt takes this many milliseconds to play.
const whole_ms = 5000
const step_ms = whole_ms / 100

// One picture of a replay.
pub data Scene { number: Int, recording: Frozen<Recording>, progress: Progress }

// `count` is how many bolts there have been, and `open_at` is a position in `recordings`.
pub type Reel {
  pub readonly recordings: List<Frozen<Recording>> = [],
  pub readonly count: Int = 0,
  pub readonly open_at: Size? = none,
  pub readonly played_ms: Int = 0,
  pub readonly is_playing: Bool = false,
}
  claim @recordings.size == min(@count, 8)
  claim every recording in @recordings { recording.is_truthful() }
  claim if @open_at is some(index) { index < @recordings.size }
  // It stops at the end.
  claim 0 <= @played_ms <= 5000 and not (@is_playing and @played_ms == 5000)

pub fn Reel.new() -> Reel { Reel {} }

pub fn Reel.add(edit self, take recording: Recording) {
  proved require recording.is_truthful()
  claim @count == old @count + 1
    and identical(@recordings[@recordings.size - 1], Frozen.of(recording))

  // The others stay under their numbers, and only the oldest of eight goes.
  claim identical(
    @recordings[..@recordings.size - 1],
    (old @recordings)[max(old @recordings.size - 7, 0)..],
  )

  if @recordings.size == most_recordings { _ = @recordings.remove(0) }
  @recordings.push(Frozen.of(recording))
  @count += 1
}

pub fn Reel.open(edit self, index: Size, plays: Bool) {
  require index < @recordings.size

  (@open_at, @played_ms, @is_playing) = (index, 0, plays)
}

pub fn Reel.close(edit self) { (@open_at, @is_playing) = (none, false) }

pub fn Reel.play_for(edit self, ms: Size) {
  if not @is_playing { return }
  @played_ms = min(@played_ms + ms, whole_ms)
  @is_playing = @played_ms < whole_ms
}

pub fn Reel.play_or_pause(edit self) {
  if @played_ms == whole_ms { @played_ms = 0 }
  @is_playing = not @is_playing
}

pub fn Reel.seek(edit self, progress: Progress) {
  claim @progress() == progress and not @is_playing

  (@played_ms, @is_playing) = (progress * step_ms, false)
}

pub fn Reel.progress(self) -> Progress { @played_ms / step_ms }

pub fn Reel.scene(self) -> Scene? {
  index = try @open_at
  Scene {
    number: @count - @recordings.size + index + 1,
    recording: @recordings[index],
    progress: @progress(),
  }
}

// The charges move only once the bolt is whole.
pub fn Scene.still(self) -> read Still {
  if @progress == 100 { @recording.after } else { @recording.before }
}

pub fn Scene.caption(self) -> Text {
  strike = @recording.strike
  kind = if strike.is_earthed { "to the ground" } else { "in the cloud" }
  reached = strike.grains_reached(@progress).size.with_commas()
  "Bolt {@number} · {kind} · {reached} of {strike.grain_count().with_noun("grain")}"
}
