// Changing the pins in a typed tune, and nothing else in it.
import ./pin { Pin }

// What comes between two words.
const gaps = ascii_set(" \t\n\r\u{c}|")

// Whether the last byte is part of a pin, which runs from an "@" to the end of its word.
spec fn ends_in_pin(text: [u8]) -> Bool {
  last = text.last() else return false
  last == '@' or (not gaps.has(last) and ends_in_pin(text[..text.size - 1]))
}

// Every byte of the text that isn't part of a pin.
spec fn unpinned(text: [u8]) -> [u8] {
  last = text.last() else return []
  unpinned(text[..text.size - 1]) + if ends_in_pin(text) { [] } else { [last] }
}

// The text needn't be a tune that can be read, and a malformed pin goes too.
pub fn without_pins(text: Str) -> Text {
  claim result.bytes == unpinned(text.bytes) and not result.has('@')

  var kept = List<u8>(), is_in_pin = false
  for byte in text.bytes {
    is_in_pin = byte == '@' or (is_in_pin and not gaps.has(byte))
    if not is_in_pin { kept.push(byte) }
  }

  kept.utf8() else panic("a pin begins and ends between two characters")
}

// The text has to be a tune that can be read, and `pins` has one item for each of its chords.
pub fn with_pins(text: Str, pins: [Pin?]) -> Text {
  claim unpinned(result.bytes) == unpinned(text.bytes)

  var written = "", rest = text, chords = 0
  loop {
    (word, after_gap) = rest.cut_in(gaps)
    if is_chord(word) {
      written.add(with_pin(word, pins[chords]))
      chords += 1
    } else {
      written.add(word)
    }

    next = after_gap else return written
    written.push(rest[word.size])
    rest = next
  }
}

// A pasted tune may begin with a byte order mark, which is passed over when it's read.
fn is_chord(word: Str) -> Bool {
  word.trim_prefix("\u{feff}").bytes.first() is some(first) and first != '-'
}

// A pin that's already right keeps its spelling.
fn with_pin(word: Str, pin: Pin?) -> Text {
  (bare, typed) = word.cut('@')
  wanted = pin else return bare
  if typed is some(present) and Pin.parse(present) == wanted {
    word
  } else {
    "{bare}{wanted.typed()}"
  }
}
