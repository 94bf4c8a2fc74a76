// Finishing photographs, working the album, and reading what it shows.
import test_tabs { BrowserTab, TestFile, becomes_true, css, wait }
import ./colors { album_canvas }
import ./world { corner_of, draw_frame, frame_time, number_in, only_text_of, size_of }

pub const not_stored = "Not stored. Save it before you leave."
pub const no_room = "10 are kept. Let one go to keep this one."

// --- Finishing photographs ---

// Presses New exposure, and waits for the film to wind on.
pub fn finish_photograph(tab: BrowserTab) {
  (number, _) = corner_of(tab).cut_text(" · ")
  tab.click("Open the album")
  tab.click("New exposure")
  expect becomes_true(1s, () => not corner_of(tab).starts_with("{number} "))
}

// Gives the photograph a frame of light first, so that no two are alike.
pub fn finish_lit(tab: BrowserTab) {
  draw_frame(tab)
  finish_photograph(tab)
}

pub fn finish_until(tab: BrowserTab, exposing: Int) {
  while number_of(corner_of(tab)) < exposing { finish_photograph(tab) }
  expect number_of(corner_of(tab)) == exposing
}

// --- The photograph that's open ---

pub fn open_at(tab: BrowserTab, number: Int) {
  tab.click("Open the album")
  while number_of(caption_of(tab)) != number { tab.click("Earlier") }
}

pub fn open_previous(tab: BrowserTab) {
  tab.click("Open the album")
  tab.click("Earlier")
}

// The caption of the photograph that's open.
pub fn caption_of(tab: BrowserTab) -> Text { only_text_of(tab, ".album h2") }

pub fn number_of(caption: Str) -> Int { number_in(caption.words().list()[1]) }

pub fn notes_of(tab: BrowserTab) -> List<Text> { tab.texts(css(".album p")) }

// The caption and the switch have to agree.
pub fn is_shown_as_kept(tab: BrowserTab) -> Bool {
  is_on = tab.is_checked("Keep")
  expect caption_of(tab).ends_with(" · kept") == is_on
  is_on
}

// Saves the photograph that's open.
pub fn save_shown(tab: BrowserTab) -> TestFile {
  earlier = tab.downloads().size
  tab.click("Save")
  expect becomes_true(2s, () => tab.downloads().size > earlier)
  tab.downloads()[earlier]
}

// This takes a whole number of frames, so the next tab opens at the same point between two.
pub fn save_and_close_tab(tab: BrowserTab) -> TestFile {
  tab.click("Save")
  wait(frame_time * 10)
  file = tab.downloads()[0]
  tab.close()
  file
}

// All that can be seen of a finished photograph. `notes` are what the album says under it.
pub data Seen { caption: Text, size: (Int, Int), file: TestFile, notes: List<Text> }

pub fn as_kept(seen: Seen) -> Seen { Seen { ..seen, caption: "{seen.caption} · kept" } }

pub fn look_at_shown(tab: BrowserTab) -> Seen {
  Seen {
    caption: caption_of(tab),
    size: size_of(tab, album_canvas),
    file: save_shown(tab),
    notes: notes_of(tab),
  }
}

// --- Opening the album, doing one thing and closing it again ---

pub fn press_keep_on(tab: BrowserTab, number: Int) {
  open_at(tab, number)
  tab.click("Keep")
  tab.click("Close")
}

pub fn look_at(tab: BrowserTab, number: Int) -> Seen {
  open_at(tab, number)
  seen = look_at_shown(tab)
  tab.click("Close")
  seen
}

// Looks at each finished photograph, from the oldest on.
fn leaf_through<T>(tab: BrowserTab, look: fn() -> T) -> List<T> {
  tab.click("Open the album")
  expect notes_of(tab) == []
  var seen = List<T>()
  while tab.is_enabled("Earlier") {
    tab.click("Earlier")
    seen.insert(0, look())
  }

  tab.click("Close")
  seen
}

pub fn look_through(tab: BrowserTab) -> List<Seen> { leaf_through(tab, () => look_at_shown(tab)) }

pub fn numbers_finished(tab: BrowserTab) -> List<Int> {
  leaf_through(tab, () => number_of(caption_of(tab)))
}

// The numbers of all the photographs, with the one that's exposing, and of those that are kept.
pub fn contents_of(tab: BrowserTab) -> (List<Int>, List<Int>) {
  var numbers = List<Int>(), kept = List<Int>()
  tab.click("Open the album")
  loop {
    numbers.insert(0, number_of(caption_of(tab)))
    if is_shown_as_kept(tab) { kept.insert(0, numbers[0]) }
    if tab.is_disabled("Earlier") { break }
    tab.click("Earlier")
  }

  tab.click("Close")
  (numbers, kept)
}

pub fn from_to(first: Int, last: Int) -> List<Int> {
  List.filled_by(last - first + 1, k => first + k)
}
