// Changing the pins in a typed tune, and nothing else in it.
import ./pin { Pin }
import ./words { gaps, is_chord, without_byte_order_mark }

// Whether the last byte is part of a pin, which runs from an "@" to the end of its word.
spec fn ends_in_pin(text: [u8]) -> Bool {
  last = text.last() else return false
  last == '@' or (not gaps.has(last) and ends_in_pin(text[..text.size - 1]))
}

// Every byte of the text that isn't part of a pin.
spec fn unpinned(text: [u8]) -> [u8] {
  last = text.last() else return []
  unpinned(text[..text.size - 1]) + if ends_in_pin(text) { [] } else { [last] }
}

proof fn pin_is_left_out(bare: [u8], pin: [u8]) {
  require pin.size > 0 and pin[0] == '@' and every byte in pin { not gaps.has(byte) }
  claim ends_in_pin(bare + pin) and unpinned(bare + pin) == unpinned(bare)

  if pin.size > 1 { pin_is_left_out(bare, pin[..pin.size - 1]) }
}

proof fn unpinned_in_parts(first: [u8], second: [u8]) {
  require not ends_in_pin(first)
  claim ends_in_pin(first + second) == ends_in_pin(second)
  claim unpinned(first + second) == unpinned(first) + unpinned(second)

  if second.size > 0 { unpinned_in_parts(first, second[..second.size - 1]) }
}

// The text needn't be a tune that can be read, and a malformed pin goes too.
pub fn without_pins(text: Str) -> Text {
  claim result.bytes == unpinned(text.bytes) and not result.has('@')

  var kept = List<u8>(), is_in_pin = false
  for at, byte in text.bytes {
    invariant kept == unpinned(text.bytes[..at]) and is_in_pin == ends_in_pin(text.bytes[..at])

    is_in_pin = byte == '@' or (is_in_pin and not gaps.has(byte))
    if not is_in_pin { kept.push(byte) }
  }

  kept.utf8() else panic("a pin begins and ends between two characters")
}

// The text has to be a tune that can be read, and `pins` has one item for each of its chords.
pub fn with_pins(text: Str, pins: [Pin?]) -> Text {
  claim unpinned(result.bytes) == unpinned(text.bytes)

  var rest = without_byte_order_mark(text), chords = 0
  var written: Text = text[..text.size - rest.size]

  // A byte order mark is kept, and is no part of a pin.
  prove written.is_empty() or written == "\u{feff}"
  prove written.bytes + rest.bytes == text.bytes
  proof unpinned_in_parts(written.bytes, rest.bytes)
  loop {
    invariant unpinned(written.bytes) + unpinned(rest.bytes) == unpinned(text.bytes)

    (word, after_gap) = rest.cut_in(gaps)
    var rewritten: Text = word
    if is_chord(word) {
      rewritten = with_pin(word, pins[chords])
      chords += 1
    }

    proof unpinned_in_parts(written.bytes, rewritten.bytes)
    written.add(rewritten)
    next = after_gap else return written
    proof unpinned_in_parts(word.bytes + [rest[word.size]], next.bytes)
    written.push(rest[word.size])
    rest = next
  }
}

// A pin that's already right keeps its spelling.
fn with_pin(word: Str, pin: Pin?) -> Text {
  proved require every byte in word.bytes { not gaps.has(byte) }
  claim unpinned(result.bytes) == unpinned(word.bytes)

  (bare, typed) = word.cut('@')
  if typed is not none {
    proof pin_is_left_out(bare.bytes, word.bytes[bare.size..])
  }

  wanted = pin else return bare

  // A pin has no gap in it, so the new one is left out whole, as the old one was.
  proof pin_is_left_out(bare.bytes, wanted.typed().bytes)
  if typed is some(present) and Pin.parse(present) == wanted {
    word
  } else {
    "{bare}{wanted.typed()}"
  }
}
