// The album's rules: which photographs it holds, and which one goes to make room. The last one is
// still exposing.
import browser
import ./picture/plate { Plate }

// Each takes up to 10 MB.
const most_photographs = 12

// To wind on, the album needs a place for the photograph that's open and one for the new exposure.
pub const most_kept = most_photographs - 2

// A plate is on the GPU, and is lost with it. So once it's finished, it's developed into a print.
pub type Picture = plate(Plate) | print(ImageData)

pub fn Picture.size(self) -> (Int, Int) {
  match self {
    :plate(plate) => (plate.texture.width, plate.texture.height)
    :print(pixels) => (pixels.width, pixels.height)
  }
}

// A number is used again if its plate is lost, but an `id` never is. `is_kept` changes as soon as
// Keep is pressed.
pub data Photograph {
  id: Text,
  number: Int,
  picture: Picture,
  flashes: Int = 0,
  is_kept: Bool = false,
}

// A plate could still be lost with the GPU, so only a print is shown as kept.
pub fn Photograph.is_shown_as_kept(self) -> Bool { @is_kept and @picture is :print(_) }

pub fn Photograph.caption(self) -> Text {
  mark = if @is_shown_as_kept() { " · kept" } else { "" }
  "No. {@number} · {@flashes.with_noun("flash", "flashes")}{mark}"
}

// `open_at` is the number of the photograph that someone is looking at.
pub type Album {
  pub readonly photographs: List<Photograph> = [],
  pub readonly open_at: Int? = none,
}
  // That photograph is never thrown away.
  claim if @open_at is some(number) {
    any photograph in @photographs { photograph.number == number }
  }
  claim @photographs.size <= 12
  claim @photographs.count(photograph => photograph.is_kept) <= 10
  // They're in order, and no two share a number.
  claim every later in 0..@photographs.size {
    every earlier in 0..later { @photographs[earlier].number < @photographs[later].number }
  }

pub fn Album.new() -> Album { Album {} }

pub fn Album.highest_number(self) -> Int { @photographs.last()?.number else 0 }

pub fn Album.can_keep_more(self) -> Bool {
  @photographs.count(photograph => photograph.is_kept) < most_kept
}

// Returns the number of the photograph that was dropped to make room, if one was.
pub fn Album.add(edit self, take photograph: Photograph) -> Int? {
  proved require photograph.number > @highest_number()
  proved require not photograph.is_kept or @can_keep_more()
  claim @open_at == old @open_at
  claim (result is none) == (old @photographs.size < 12)
  claim identical(@photographs.last(), some(photograph))

  // All the others stay just as they were, and the one that goes is the oldest that's neither open
  // nor kept.
  claim every other in old @photographs {
    other.number == result or any remaining in @photographs { identical(remaining, other) }
  }

  claim if result is some(dropped) {
    dropped != @open_at and every remaining in @photographs {
      remaining.number > dropped or remaining.number == @open_at or remaining.is_kept
    }
  }

  // Nobody loses a kept photograph to make room.
  claim every other in old @photographs { not other.is_kept or other.number != result }

  var gone: Int? = none
  if @photographs.size == most_photographs {
    // There's always one that can go.
    prove any other in @photographs { not other.is_kept and other.number != @open_at }
    oldest = @photographs.find_where(other => not other.is_kept and other.number != @open_at)
      else panic("at most ten are kept, and one is open")
    gone = @photographs.remove(oldest).number
  }

  @photographs.push(photograph)
  gone
}

pub fn Album.index_of(self, number: Int?) -> Size? {
  @photographs.find_where(photograph => photograph.number == number)
}

pub fn Album.set_print(edit self, index: Size, pixels: ImageData) {
  @photographs[index].picture = :print(pixels)
}

pub fn Album.toggle_keep(edit self, index: Size) {
  // It can always be let go, and can be kept unless ten are.
  claim @photographs[index].is_kept
    == (not (old @photographs)[index].is_kept
      and (old @photographs).count(other => other.is_kept) < 10)

  // Nothing else changes, in that photograph or in any other.
  claim @open_at == old @open_at and @photographs.size == old @photographs.size
  claim every at, before in old @photographs {
    identical(
      @photographs[at],
      if at == index { Photograph { ..before, is_kept: @photographs[at].is_kept } } else { before },
    )
  }

  @photographs[index].is_kept = not @photographs[index].is_kept and @can_keep_more()
}

pub fn Album.lose_plates(edit self) {
  claim every photograph in old @photographs {
    photograph.picture is :plate(_)
      or any remaining in @photographs { identical(remaining, photograph) }
  }

  // Nobody loses a photograph that they've been shown as kept.
  claim every photograph in old @photographs {
    not photograph.is_shown_as_kept()
      or any remaining in @photographs { identical(remaining, photograph) }
  }

  @open_at = none
  @photographs.retain(photograph => photograph.picture is :print(_))
}

pub fn Album.turn_to(edit self, index: Int) { @open_at = @photographs[index].number }

pub fn Album.close(edit self) { @open_at = none }

pub fn Album.count_flash(edit self) { @photographs[@photographs.size - 1].flashes += 1 }
