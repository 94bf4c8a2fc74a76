// Takes each changed photograph to the shelf, one at a time, and says which ones are overdue.
import ./album { Photograph }
import ./shelf { Finished }

// The note is due at three seconds, and a busy page's timers run late.
const patience = 2800ms

// How far a photograph's latest change has got.
type Stage = undeveloped | queued(Finished) | writing | refused

// A job begins when a photograph is finished, kept or let go, and ends when the shelf has it as
// it's shown. Once it has been refused or has taken too long, it's overdue until it ends.
data Job { stage: Stage = :undeveloped, is_overdue: Bool = false }

// These are by number.
var jobs = Map<Int, Job>()

pub fn is_overdue(number: Int) -> Bool { @jobs.get(number)?.is_overdue == true }

// This is told of each change. A plate only starts the clock, and is stored once it's a print.
pub fn store(photograph: Photograph) {
  Photograph { number, flashes, is_kept, .. } = photograph
  if not @jobs.has(number) {
    @jobs[number] = Job {}
    watch_clock(number)
  }

  // However often Keep is pressed meanwhile, it queues just once, and the latest choice is written.
  :print(pixels) = photograph.picture else return
  was_queued = @jobs[number].stage is :queued(_)
  @jobs[number].stage = :queued(Finished { number, flashes, is_kept, pixels })
  if not was_queued { write_in_turn(number) }
}

pub fn remove(number: Int) {
  _ = @jobs.swap_remove(number)
  shelf.remove(number)
}

pub fn forget_plates() { @jobs.retain((_, job) => job.stage is not :undeveloped) }

// The time runs from the earliest change that isn't stored, whatever it is that holds it up.
action watch_clock(number: Int) {
  overlap if running

  await race(
    () => {
      await sleep(patience)
      if edit @jobs.get(number) is some(job) { job.is_overdue = true }
    },
    () => { await until not @jobs.has(number) or is_overdue(number) },
  )
}

// The album may drop the photograph during any wait, which ends its job.
action write_in_turn(number: Int) {
  queue if running

  some(:queued(finished)) = @jobs.get(number)?.stage else return
  @jobs[number].stage = :writing
  packed = await shelf.pack(finished) catch _ { return end_turn(number, is_written: false) }
  if @jobs.has(number) {
    end_turn(number, is_written: await shelf.put(number, packed))
  }
}

fn end_turn(number: Int, is_written: Bool) {
  if not @jobs.has(number) { return }
  if not is_written { @jobs[number].is_overdue = true }

  // If Keep was pressed meanwhile, what was written isn't what's shown, and it has another turn.
  if @jobs[number].stage is not :writing { return }
  if is_written { _ = @jobs.swap_remove(number) } else { @jobs[number].stage = :refused }
}
