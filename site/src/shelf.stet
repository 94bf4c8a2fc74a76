// Holds finished photographs in the browser's storage. Each is one file, so that a picture can't be
// parted from its caption: a SHA-256 of all the rest, a line with its label, and then its pixels.
// They aren't compressed, since a busy page can take eight seconds to make a PNG. Keeping one
// changes the file's name, and none of its bytes.
import browser
import codec
import graphics { Extent }
import json { Json }
import ./album
import ./visit

const key_prefix = "photograph/"
const seal_size = 32

// The seal follows this in a kept file's name, since two tabs may each have a No. 2.
const kept_prefix = "kept "

pub data Finished { number: Int, flashes: Int, is_kept: Bool, pixels: ImageData }

data Label { number: Int, flashes: Size, width: Extent }
Label is Json { is_saved = true }

// While it isn't known what the shelf holds, nothing on it is replaced or removed.
var is_open = false

// A photograph that the browser can't read today still has its number.
pub var highest_unread = 0

// The name that each key's file had when this tab last read or wrote it.
var names = Map<Text, Text>()

// The photographs that can be read, in no particular order.
pub fn open() -> List<Finished> {
  // A read waits for as long as another tab's write is stuck.
  files = await race(
    () => await Storage.files(key_prefix),
    () => {
      await sleep(20s)
      none
    },
  ) else return []

  @is_open = true
  var found = List<Finished>()
  for (key, file) in files {
    // One that the browser can't read today is left where it is, but a damaged one is cleared away.
    bytes = await Files.read_bytes(file) else {
      pass_over(key)
      continue
    }

    @names[key] = Files.name(file)
    unpacked = await unpack(bytes, has_kept_name(file)) catch _ {
      pass_over(key)
      continue
    }

    if unpacked is some(finished) and key == key_of(finished.number) {
      found.push(finished)
    } else {
      clear(key)
    }
  }

  found
}

fn pass_over(key: Str) {
  if key.strip_prefix(key_prefix)?.to_int() is some(number) {
    @highest_unread = max(@highest_unread, number)
  }
}

// Returns false if storage is full or refused, or if a kept photograph is in the way.
pub fn put(number: Int, packed: File) -> Bool { @is_open and await write(key_of(number), packed) }

pub fn remove(number: Int) {
  if @is_open { clear(key_of(number)) }
}

action clear(key: Text) {
  overlap if running

  _ = await write(key, none)
}

// Tabs take turns, so that nothing is kept between looking at the shelf and changing it.
fn write(key: Text, file: File?) -> Bool {
  _ = await window.navigator.locks.request(key_prefix, _ => {
    // The lock passes on a failure, but no result.
    if not await write_in_turn(key, file) { fail BrowserError { name: "AbortError", message: key } }
  }) catch _ {
    return false
  }

  true
}

fn write_in_turn(key: Text, file: File?) -> Bool {
  name = file.map(it => Files.name(it)) else ""
  stored = await Storage.files(key_prefix) else return false
  var others_kept = 0
  for (other_key, other) in stored {
    if not has_kept_name(other) { continue }
    if other_key != key {
      others_kept += 1
    } else if Files.name(other) != name and Files.name(other) != @names.get(key) {
      // Another tab has kept this number.
      return false
    }
  }

  // An album couldn't bring back any more than this.
  if name.starts_with(kept_prefix) and others_kept >= album.most_kept { return false }
  if visit.is_over or not await Storage.set_file(key, file) { return false }
  @names[key] = name
  true
}

fn key_of(number: Int) -> Text { "{key_prefix}{number}" }

fn has_kept_name(file: File) -> Bool { Files.name(file).starts_with(kept_prefix) }

pub fn pack(finished: Finished) -> File {
  Finished { number, flashes, is_kept, pixels } = finished
  label = json.encode(Label { number, flashes, width: pixels.width })
  sealed = Blob([label, "\n", pixels.data])
  seal = await seal_of(Uint8Array(await sealed.array_buffer()))
  File([seal, sealed], if is_kept { "{kept_prefix}{codec.hex(seal.list())}" } else { "photograph" })
}

fn unpack(bytes: [u8], is_kept: Bool) -> Finished? {
  if bytes.size < seal_size { return none }
  sealed = bytes[seal_size..]
  if (await seal_of(Uint8Array(sealed))).list() != bytes[..seal_size] { return none }

  (line, rest) = sealed.cut('\n')
  Label { number, flashes, width } = try json.try_decode<Label>(try line.utf8())
  pixels = ImageData(Uint8ClampedArray(try rest), width) catch _ { return none }
  Finished { number, flashes, is_kept, pixels }
}

fn seal_of(bytes: Uint8Array) -> ArrayBuffer { await window.crypto.subtle.digest("SHA-256", bytes) }
