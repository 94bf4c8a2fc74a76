// Keeps finished photographs in the browser's storage. Each is one file, so that a picture can't be
// parted from its caption: a SHA-256 of all the rest, a line with its label, and then its pixels.
// They aren't compressed, since a busy page can take eight seconds to make a PNG.
import browser
import graphics { Extent }
import json { Json }

const key_prefix = "photograph/"
const seal_size = 32

pub data Finished { number: Int, flashes: Int, pixels: ImageData }

data Label { number: Int, flashes: Size, width: Extent }
Label is Json { is_saved = true }

// While it isn't known what the shelf holds, nothing on it is replaced or removed.
var is_open = false

// The photographs that can be read, in no particular order.
pub fn open() -> List<Finished> {
  files = await Storage.files(key_prefix) else return []
  @is_open = true
  var found = List<Finished>()
  for (key, file) in files {
    // One that the browser can't read today is left where it is, but a damaged one is cleared away.
    bytes = await Files.read_bytes(file) else continue
    unpacked = await unpack(bytes) catch _ { continue }
    if unpacked is some(finished) and key == key_of(finished.number) {
      found.push(finished)
    } else {
      clear(key)
    }
  }

  found
}

// Returns false if storage is full or refused.
pub fn put(number: Int, packed: File) -> Bool {
  @is_open and await Storage.set_file(key_of(number), packed)
}

pub fn remove(number: Int) {
  if @is_open { clear(key_of(number)) }
}

action clear(key: Text) {
  overlap if running

  _ = await Storage.set_file(key, none)
}

fn key_of(number: Int) -> Text { "{key_prefix}{number}" }

pub fn pack(finished: Finished) -> File {
  Finished { number, flashes, pixels } = finished
  label = json.encode(Label { number, flashes, width: pixels.width })
  sealed = Blob([label, "\n", pixels.data])
  File([await seal_of(Uint8Array(await sealed.array_buffer())), sealed], "photograph")
}

fn unpack(bytes: [u8]) -> Finished? {
  if bytes.size < seal_size { return none }
  sealed = bytes[seal_size..]
  if (await seal_of(Uint8Array(sealed))).list() != bytes[..seal_size] { return none }

  (line, rest) = sealed.cut('\n')
  Label { number, flashes, width } = try json.try_decode<Label>(try line.utf8())
  pixels = ImageData(Uint8ClampedArray(try rest), width) catch _ { return none }
  Finished { number, flashes, pixels }
}

fn seal_of(bytes: Uint8Array) -> ArrayBuffer { await window.crypto.subtle.digest("SHA-256", bytes) }
