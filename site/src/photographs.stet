// The album's state: the photographs from this visit and earlier ones.
import browser
import page
import ./album { Album, Photograph }
import ./picture/plate { Plate }
import ./shelf { Finished }
import ./storing

var album = Album()

pub live all = @album.photographs
pub live open_index = @album.index_of(@album.open_at)
pub live can_keep_more = @album.can_keep_more()

// The shutter can't open until the earlier photographs are back, since it takes the next number.
pub var is_restored = false

task restore {
  for finished in (await shelf.open()).sorted_by(found => found.number) {
    Finished { number, flashes, pixels, .. } = finished
    if number > @album.highest_number() {
      is_kept = finished.is_kept and @album.can_keep_more()
      add(Photograph { id: page.uuid(), number, flashes, is_kept, picture: :print(pixels) })
    }
  }

  @is_restored = true
}

fn add(take photograph: Photograph) {
  proved require photograph.number > @album.highest_number()
  proved require not photograph.is_kept or @album.can_keep_more()

  // A photograph leaves storage just when it's dropped.
  claim after Album.add returned some(number) { shelf.remove(number) called }
  claim before shelf.remove(number) { Album.add returned some(number) }

  if @album.add(photograph) is some(dropped) { storing.remove(dropped) }
}

pub fn turn_to(index: Int) { @album.turn_to(index) }

pub fn close() { @album.close() }

// Keeps the photograph that's open, or lets it go.
pub fn toggle_keep() {
  index = @open_index else return
  @album.toggle_keep(index)
  storing.store(@all[index])
}

pub fn is_exposing_kept() -> Bool { @all.last()?.is_kept else false }

// The GPU has gone. A plate's number may now be used again, so none goes on being developed.
pub fn lose_plates() {
  develop.stop()
  @album.lose_plates()
  storing.forget_plates()
}

// Closes the shutter, and opens it on a fresh plate that has the canvas's shape. film.stet says
// when.
pub fn wind_on(canvas: HTMLCanvasElement) {
  if @all.last() is some(finished) and finished.picture is :plate(plate) {
    storing.store(finished)
    develop(finished.number, plate)
  }

  fresh = Plate(canvas.width, canvas.height)
  number = max(@album.highest_number(), shelf.highest_unread) + 1
  add(Photograph { id: page.uuid(), number, picture: :plate(fresh) })
}

action develop(number: Int, plate: Plate) {
  overlap if running

  pixels = await plate.develop()

  // The album may have dropped it meanwhile.
  index = @album.index_of(number) else return
  @album.set_print(index, pixels)
  storing.store(@all[index])
}

// The plate that's gathering light, and how many flashes it has had.
pub fn exposing() -> (Plate, Int) {
  latest = @all.last() else panic("the shutter is always open")
  :plate(plate) = latest.picture else panic("only a finished plate is developed")
  (plate, latest.flashes)
}

pub fn count_flash() { @album.count_flash() }
