// The photographs' files in the browser's storage.
import sha256
import test_tabs { BrowserTab }

pub fn stored_bytes(tab: BrowserTab, number: Int) -> List<u8> {
  tab.stored_file("photograph/{number}")?.body else panic("No. {number} is stored")
}

pub fn numbers_stored(tab: BrowserTab) -> List<Int> {
  List.filled_by(30, k => k).filter(number => tab.stored_file("photograph/{number}") is not none)
}

pub fn made_up_pixels(number: Int) -> List<u8> {
  List.filled_by(16 * 10 * 4, k => if k % 4 == 3 { u8(255) } else { u8.wrap(k * number) })
}

// A photograph's file, written out by hand so that the tests notice if the format changes.
pub fn made_up_file(number: Int) -> List<u8> {
  label = "\{\"number\":{number},\"flashes\":{number + 4},\"width\":16}\n"
  sealed = concat([label, made_up_pixels(number)])
  concat([sha256.sha256(sealed), sealed])
}
