import ../session { most_steps_a_frame }
import ../storm/storm { Storm, step_seconds }

fn first_strike() -> Strike {
  var storm = Storm(1)
  loop {
    if storm.step() is some(strike) { return strike }
  }
}

test "a flash's channel begins where its bolt did, and runs unbroken to every grain" {
  strike = first_strike()
  var reached: List<Vec2> = [strike.jumps[0].from]
  for segment in Flash(strike, each(false, true)).segments.read() {
    expect reached.has(segment.from)
    expect segment.color(leader_time, 1).b > 0.2
    reached.push(segment.to)
  }

  expect strike.jumps.size > 100 and strike.jumps.all(jump => reached.has(jump.to))
}

// A new exposure waits for that frame, and the next bolt can wind the film on 42 steps later.
test "however slow the screen, the first frame in which a flash has blazed shows its peak" {
  var flash = Flash(first_strike(), each(false, true)), steps = 0
  while not flash.has_blazed() {
    flash.grow_older(step_seconds)
    steps += 1
  }

  expect steps + most_steps_a_frame < 42
  for _ in 0..most_steps_a_frame {
    expect flash.blaze() == 1 and not flash.is_over()
    flash.grow_older(step_seconds)
  }
}

test "a replayed channel has the live flash's shape, and runs just as far as the bolt has come" {
  strike = first_strike()
  whole = Flash(strike, false).segments.read()
  expect Flash.at_peak(strike, each(false, true), 1).segments.read() == whole
  expect channel_of(strike, 100) == whole and channel_of(strike, 0).size == 1

  for progress in 0..100 by 9 {
    channel = channel_of(strike, progress)
    ends = channel.map(segment => segment.to)
    expect channel.all(segment => whole.has(segment) and ends.has(segment.from))
    expect channel.all(segment => segment.progress * 100 <= F32(progress))
    grains = strike.jumps[..strike.grain_count()].map(jump => jump.to)
    expect grains.filter(at => ends.has(at)) == strike.grains_reached(progress)
  }
}
