// The tally as it's saved in the browser, and the texts of tallies that couldn't be read.
//
// It's saved apart from the survey, so that a key or a move of a slider doesn't write it all again.
import json
import storage
import ../rules/tally { Tally }
import ./field_book

const saved_as = "tally"

live slot = storage.slot(saved_as, Tally(), on.outside_change: field_book.yield_to_other_tab())

pub live tally = Frozen.of(copy @slot.value)

// Nothing is written if nothing has changed, so a text that can't be read stays.
pub fn save(next: Frozen<Tally>) {
  if next != @tally { @slot.set(next.value) }
}

// ## Tallies that couldn't be read

// Those that she hasn't discarded, newest first.
pub var unread_texts = List<Text>()

live other_tabs = storage.watch(saved_as, on.outside_change: read_again())

task find_unread_texts { read_again() }

// A damaged text is kept as soon as it's seen, since more damage could replace it before any save.
pub fn read_again() {
  @slot.read_again()
  damaged = damaged_text()
  if damaged is some(text) { keep(text) }
  @unread_texts = kept_texts()

  // There may have been no room to keep it.
  if damaged is some(text) and not @unread_texts.has(text) { @unread_texts.insert(0, text) }
}

pub fn discard(text: Str) {
  read_again()

  // The slot wouldn't write a value that it has already.
  if damaged_text() == text { _ = Storage.set(:local, saved_as, json.encode(@tally.value)) }

  for key in kept_numbers().map(key_for) {
    if Storage.get(:local, key) == text { _ = Storage.set(:local, key, none) }
  }

  read_again()
}

fn damaged_text() -> Text? {
  if @slot.is_unreadable { Storage.get(:local, saved_as) } else { none }
}

// The slot would take the lowest free number, which can put a new text behind older ones.
fn keep(text: Str) {
  if kept_texts().first() == text { return }
  _ = Storage.set(:local, key_for((kept_numbers().last() else 0) + 1), text)
}

// The newest comes first. A text that's kept twice is listed once.
fn kept_texts() -> List<Text> {
  keys = kept_numbers().reversed().map(key_for)
  Set.of(keys.filter_map(key => Storage.get(:local, key))).keys()
}

fn kept_numbers() -> List<Int> { Storage.keys(:local).filter_map(number_of).sorted() }

// Each text has a key of its own. These are the keys that the slot copies such a text to before it
// saves over it, so its copies are found too.
const first_key = "tally.unread"

fn key_for(number: Int) -> Text {
  if number == 1 { first_key } else { "{first_key}.{number}" }
}

fn number_of(key: Str) -> Int? {
  if key == first_key { 1 } else { key.strip_prefix("{first_key}.")?.parse_digits(10) }
}
