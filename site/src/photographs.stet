// The album's state: the photographs from this visit and earlier ones.
import browser
import page
import ./album { Album, Photograph }
import ./picture/plate { Plate }
import ./shelf { Finished }

// With more flashes than this, a photograph turns into a white tangle.
const most_flashes = 8

// The note is due at three seconds, and a busy page's timers run late.
const patience = 2800ms

var album = Album()

pub live all = @album.photographs
pub live open_index = @album.index_of(@album.open_at)
pub live can_keep_more = @album.can_keep_more()

// The shutter can't open until the earlier photographs are back, since it takes the next number.
pub var is_restored = false

task restore {
  for finished in (await shelf.open()).sorted_by(found => found.number) {
    Finished { number, flashes, pixels, .. } = finished
    if number > @album.highest_number() {
      is_kept = finished.is_kept and @album.can_keep_more()
      add(Photograph { id: page.uuid(), number, flashes, is_kept, picture: :print(pixels) })
    }
  }

  @is_restored = true
}

fn add(take photograph: Photograph) {
  proved require photograph.number > @album.highest_number()
  proved require not photograph.is_kept or @album.can_keep_more()

  // A photograph leaves storage just when it's dropped.
  claim after Album.add returned some(number) { shelf.remove(number) called }
  claim before shelf.remove(number) { Album.add returned some(number) }

  if @album.add(photograph) is some(dropped) { shelf.remove(dropped) }
}

pub fn turn_to(index: Int) { @album.turn_to(index) }

pub fn close() { @album.close() }

// Keeps the photograph that's open, or lets it go.
pub fn toggle_keep() {
  index = @open_index else return
  @album.toggle_keep(index)
  watch_storing(@all[index].number)
  store(@all[index].number)
}

pub fn is_exposing_kept() -> Bool { @all.last()?.is_kept else false }

// Whether Keep has been pressed on the photograph that's exposing, even if it was then let go.
pub live is_exposing_awaited = @all.last()?.storing is some(:waiting | :unstored)

// The GPU has gone. A plate's number may now be used again, so none goes on being developed.
pub fn lose_plates() {
  develop.stop()
  @album.lose_plates()
}

// Closes the shutter, and opens it on a fresh plate that has the canvas's shape.
pub fn wind_on(canvas: HTMLCanvasElement) {
  if @all.last() is some(finished) and finished.picture is :plate(plate) {
    watch_storing(finished.number)
    develop(finished.number, plate)
  }

  fresh = Plate(canvas.width, canvas.height)
  number = max(@album.highest_number(), shelf.highest_unread) + 1
  add(Photograph { id: page.uuid(), number, picture: :plate(fresh) })
}

action develop(number: Int, plate: Plate) {
  overlap if running

  pixels = await plate.develop()

  // The album may have dropped it meanwhile.
  index = @album.index_of(number) else return
  @album.set_print(index, pixels)
  store(number)
}

// The time runs from the earliest change that isn't stored, whatever it is that holds it up.
action watch_storing(number: Int) {
  overlap if running

  if @album.storing_of(number) is not some(:settled) { return }
  @album.set_storing(number, :waiting)
  await race(
    () => {
      await sleep(patience)
      @album.set_storing(number, :unstored)
    },
    () => { await until @album.storing_of(number) is not some(:waiting) },
  )
}

// The photographs that are waiting their turn to be stored.
var queued = Set<Int>()

// However often Keep is pressed meanwhile, a photograph waits only once.
fn store(number: Int) {
  if not @queued.has(number) {
    @queued.add(number)
    store_in_turn(number)
  }
}

// Each is stored as it is when its turn comes, so an earlier choice can't overtake a later one.
action store_in_turn(number: Int) {
  queue if running

  _ = @queued.swap_remove(number)
  index = @album.index_of(number) else return

  // A plate is stored once it has been developed.
  Photograph { picture: :print(pixels), flashes, is_kept, .. } = @all[index] else return
  finished = Finished { number, flashes, is_kept, pixels }
  packed = await shelf.pack(finished) catch _ { return @album.set_storing(number, :unstored) }
  if @album.index_of(number) is none { return }
  if not await shelf.put(number, packed) { return @album.set_storing(number, :unstored) }

  // If Keep was pressed meanwhile, what has been stored isn't what's shown.
  if not @queued.has(number) { @album.set_storing(number, :settled) }
}

// The plate that's gathering light, and how many flashes it has had.
pub fn exposing() -> (Plate, Int) {
  latest = @all.last() else panic("the shutter is always open")
  :plate(plate) = latest.picture else panic("only a finished plate is developed")
  (plate, latest.flashes)
}

// A photograph stays on show until a flash needs a new one, because it's full or because the window
// now shows another part of the sky.
pub fn count_flash(canvas: HTMLCanvasElement) {
  (plate, flashes) = exposing()
  if flashes == most_flashes or not plate.has_shape_of(canvas) { wind_on(canvas) }
  @album.count_flash()
}
