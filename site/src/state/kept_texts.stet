// The texts of tallies that couldn't be read, each under a key of its own.
//
// These are the keys that the tally's slot copies such a text to before it saves over it, so its
// copies are found too.
const first_key = "tally.unread"

fn key_for(number: Int) -> Text {
  if number == 1 { first_key } else { "{first_key}.{number}" }
}

fn number_of(key: Str) -> Int? {
  if key == first_key { 1 } else { key.strip_prefix("{first_key}.")?.parse_digits(10) }
}

fn numbers() -> List<Int> { Storage.keys(:local).filter_map(number_of).sorted() }

// The newest comes first. A text that's kept twice is listed once.
pub fn all() -> List<Text> {
  Set.of(numbers().reversed().filter_map(number => Storage.get(:local, key_for(number)))).keys()
}

// The slot would take the lowest free number, which can put a new text behind older ones.
pub fn keep(text: Str) {
  if all().first() == text { return }
  _ = Storage.set(:local, key_for((numbers().last() else 0) + 1), text)
}

pub fn discard(text: Str) {
  for key in numbers().map(key_for) {
    if Storage.get(:local, key) == text { _ = Storage.set(:local, key, none) }
  }
}
