// The photographs from this visit and earlier ones. The shutter is still open on the last one.
import browser
import page
import ./picture/plate { Plate }
import ./shelf { Finished }

// With more flashes than this, a photograph turns into a white tangle.
const most_flashes = 8

// Each takes up to 10 MB.
const most_photographs = 12

// To wind on, the album needs a place for the photograph that's open and one for the new exposure.
pub const most_kept = most_photographs - 2

// The note is due at three seconds, and a busy page's timers run late.
const patience = 2800ms

// A plate is on the GPU, and is lost with it. So once it's finished, it's developed into a print.
pub type Picture = plate(Plate) | print(ImageData)

// Once a photograph is finished, kept or let go, it's `waiting` until storage has it as it's shown.
// It's `unstored` if storage refuses or takes too long, and the album then says so.
pub type Storing = settled | waiting | unstored

// A number is used again if its plate is lost, but an `id` never is. `is_kept` changes as soon as
// Keep is pressed.
pub data Photograph {
  id: Text,
  number: Int,
  picture: Picture,
  flashes: Int = 0,
  is_kept: Bool = false,
  storing: Storing = :settled,
}

// A plate could still be lost with the GPU, so only a print is shown as kept.
pub fn Photograph.is_shown_as_kept(self) -> Bool { @is_kept and @picture is :print(_) }

// `open_at` is the number of the photograph that someone is looking at.
type Album { photographs: List<Photograph> = [], open_at: Int? = none }
  // That photograph is never thrown away.
  claim if @open_at is some(number) {
    any photograph in @photographs { photograph.number == number }
  }
  claim @photographs.size <= 12
  claim @photographs.count(photograph => photograph.is_kept) <= 10
  // They're in order, and no two share a number.
  claim every later in 0..@photographs.size {
    every earlier in 0..later { @photographs[earlier].number < @photographs[later].number }
  }

fn Album.highest_number(self) -> Int { @photographs.last()?.number else 0 }

fn Album.can_keep_more(self) -> Bool {
  @photographs.count(photograph => photograph.is_kept) < most_kept
}

// Returns the number of the photograph that was dropped to make room, if one was.
fn Album.add(edit self, take photograph: Photograph) -> Int? {
  proved require photograph.number > @highest_number()
  proved require not photograph.is_kept or @can_keep_more()
  claim @open_at == old @open_at
  claim (result is none) == (old @photographs.size < 12)
  claim identical(@photographs.last(), some(photograph))

  // All the others stay just as they were, and the one that goes is the oldest that's neither open
  // nor kept.
  claim every other in old @photographs {
    other.number == result or any remaining in @photographs { identical(remaining, other) }
  }

  claim if result is some(dropped) {
    dropped != @open_at and every remaining in @photographs {
      remaining.number > dropped or remaining.number == @open_at or remaining.is_kept
    }
  }

  // Nobody loses a kept photograph to make room.
  claim every other in old @photographs { not other.is_kept or other.number != result }

  var gone: Int? = none
  if @photographs.size == most_photographs {
    // There's always one that can go.
    prove any other in @photographs { not other.is_kept and other.number != @open_at }
    oldest = @photographs.find_where(other => not other.is_kept and other.number != @open_at)
      else panic("at most ten are kept, and one is open")
    gone = @photographs.remove(oldest).number
  }

  @photographs.push(photograph)
  gone
}

fn Album.index_of(self, number: Int?) -> Size? {
  @photographs.find_where(photograph => photograph.number == number)
}

fn Album.set_print(edit self, index: Size, pixels: ImageData) {
  @photographs[index].picture = :print(pixels)
}

fn Album.toggle_keep(edit self, index: Size) {
  // It can always be let go, and can be kept unless ten are.
  claim @photographs[index].is_kept
    == (not (old @photographs)[index].is_kept
      and (old @photographs).count(other => other.is_kept) < 10)

  // Nothing else changes, in that photograph or in any other.
  claim @open_at == old @open_at and @photographs.size == old @photographs.size
  claim every at, before in old @photographs {
    identical(
      @photographs[at],
      if at == index { Photograph { ..before, is_kept: @photographs[at].is_kept } } else { before },
    )
  }

  @photographs[index].is_kept = not @photographs[index].is_kept and @can_keep_more()
}

fn Album.storing_of(self, number: Int) -> Storing? { @photographs[try @index_of(number)].storing }

fn Album.set_storing(edit self, number: Int, storing: Storing) {
  if @index_of(number) is some(index) { @photographs[index].storing = storing }
}

fn Album.lose_plates(edit self) {
  claim every photograph in old @photographs {
    photograph.picture is :plate(_)
      or any remaining in @photographs { identical(remaining, photograph) }
  }

  // Nobody loses a photograph that they've been shown as kept.
  claim every photograph in old @photographs {
    not photograph.is_shown_as_kept()
      or any remaining in @photographs { identical(remaining, photograph) }
  }

  @open_at = none
  @photographs.retain(photograph => photograph.picture is :print(_))
}

fn Album.turn_to(edit self, index: Int) { @open_at = @photographs[index].number }

fn Album.close(edit self) { @open_at = none }

fn Album.count_flash(edit self) { @photographs[@photographs.size - 1].flashes += 1 }

var album = Album {}

pub live photographs = @album.photographs
pub live open_index = @album.index_of(@album.open_at)
pub live can_keep_more = @album.can_keep_more()

// The shutter can't open until the earlier photographs are back, since it takes the next number.
pub var is_restored = false

task restore {
  for finished in (await shelf.open()).sorted_by(found => found.number) {
    Finished { number, flashes, pixels, .. } = finished
    if number > @album.highest_number() {
      is_kept = finished.is_kept and @album.can_keep_more()
      add(Photograph { id: page.uuid(), number, flashes, is_kept, picture: :print(pixels) })
    }
  }

  @is_restored = true
}

fn add(take photograph: Photograph) {
  proved require photograph.number > @album.highest_number()
  proved require not photograph.is_kept or @album.can_keep_more()

  // A photograph leaves storage just when it's dropped.
  claim after Album.add returned some(number) { shelf.remove(number) called }
  claim before shelf.remove(number) { Album.add returned some(number) }

  if @album.add(photograph) is some(dropped) { shelf.remove(dropped) }
}

pub fn turn_to(index: Int) { @album.turn_to(index) }

pub fn close() { @album.close() }

// Keeps the photograph that's open, or lets it go.
pub fn toggle_keep() {
  index = @open_index else return
  @album.toggle_keep(index)
  watch_storing(@photographs[index].number)
  store(@photographs[index].number)
}

pub fn is_exposing_kept() -> Bool { @photographs.last()?.is_kept else false }

// Whether Keep has been pressed on the photograph that's exposing, even if it was then let go.
pub live is_exposing_awaited = @photographs.last()?.storing is some(:waiting | :unstored)

// The GPU has gone. A plate's number may now be used again, so none goes on being developed.
pub fn lose_plates() {
  develop.stop()
  @album.lose_plates()
}

// Closes the shutter, and opens it on a fresh plate that has the canvas's shape.
pub fn wind_on(canvas: HTMLCanvasElement) {
  if @photographs.last() is some(finished) and finished.picture is :plate(plate) {
    watch_storing(finished.number)
    develop(finished.number, plate)
  }

  fresh = Plate(canvas.width, canvas.height)
  number = max(@album.highest_number(), shelf.highest_unread) + 1
  add(Photograph { id: page.uuid(), number, picture: :plate(fresh) })
}

action develop(number: Int, plate: Plate) {
  overlap if running

  pixels = await plate.develop()

  // The album may have dropped it meanwhile.
  index = @album.index_of(number) else return
  @album.set_print(index, pixels)
  store(number)
}

// The time runs from the earliest change that isn't stored, whatever it is that holds it up.
action watch_storing(number: Int) {
  overlap if running

  if @album.storing_of(number) is not some(:settled) { return }
  @album.set_storing(number, :waiting)
  await race(
    () => {
      await sleep(patience)
      @album.set_storing(number, :unstored)
    },
    () => { await until @album.storing_of(number) is not some(:waiting) },
  )
}

// The photographs that are waiting their turn to be stored.
var queued = Set<Int>()

// However often Keep is pressed meanwhile, a photograph waits only once.
fn store(number: Int) {
  if not @queued.has(number) {
    @queued.add(number)
    store_in_turn(number)
  }
}

// Each is stored as it is when its turn comes, so an earlier choice can't overtake a later one.
action store_in_turn(number: Int) {
  queue if running

  _ = @queued.swap_remove(number)
  index = @album.index_of(number) else return

  // A plate is stored once it has been developed.
  Photograph { picture: :print(pixels), flashes, is_kept, .. } = @photographs[index] else return
  finished = Finished { number, flashes, is_kept, pixels }
  packed = await shelf.pack(finished) catch _ { return @album.set_storing(number, :unstored) }
  if @album.index_of(number) is none { return }
  if not await shelf.put(number, packed) { return @album.set_storing(number, :unstored) }

  // If Keep was pressed meanwhile, what has been stored isn't what's shown.
  if not @queued.has(number) { @album.set_storing(number, :settled) }
}

// The plate that's gathering light, and how many flashes it has had.
pub fn exposing() -> (Plate, Int) {
  latest = @photographs.last() else panic("the shutter is always open")
  :plate(plate) = latest.picture else panic("only a finished plate is developed")
  (plate, latest.flashes)
}

// A photograph stays on show until a flash needs a new one, because it's full or because the window
// now shows another part of the sky.
pub fn count_flash(canvas: HTMLCanvasElement) {
  (plate, flashes) = exposing()
  if flashes == most_flashes or not plate.has_shape_of(canvas) { wind_on(canvas) }
  @album.count_flash()
}

pub fn Photograph.caption(self) -> Text {
  mark = if @is_shown_as_kept() { " · kept" } else { "" }
  "No. {@number} · {@flashes.with_noun("flash", "flashes")}{mark}"
}

pub fn Picture.size(self) -> (Int, Int) {
  match self {
    :plate(plate) => (plate.texture.width, plate.texture.height)
    :print(pixels) => (pixels.width, pixels.height)
  }
}
