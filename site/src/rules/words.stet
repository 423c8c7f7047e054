// Where the words of a typed tune begin and end, and which of them are chords. Reading a tune and
// writing its pins have to agree on that, or a pin would go on the wrong note, so both ask here.

// A word ends at any of these.
pub const gaps = ascii_set(" \t\n\r\u{c}|()")

// A pasted tune may begin with a byte order mark, which is no part of its first word.
pub fn without_byte_order_mark(text: Str) -> Str { text.trim_prefix("\u{feff}") }

// Every word is a chord, even a misprint, except a rest and the empty one between two gaps. A rest
// is a "-", with nothing after it but a length or a pin.
pub fn is_chord(word: Str) -> Bool { word.bytes is not [] | ['-'] | ['-', ':' | '@', ..] }

// A bar line or an opening bracket that touches the last word goes with it.
pub fn before_last_word(text: Str) -> Str {
  gap = text.bytes.find_last_where(byte => gaps.has(byte)) else return ""
  if text[gap] == ')' { text[..gap + 1] } else { text[..gap].trim_end() }
}
