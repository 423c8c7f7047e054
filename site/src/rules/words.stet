// Where the words of a typed tune begin and end, and which of them are chords. Reading a tune and
// writing its pins have to agree on that, or a pin would go on the wrong note, so both ask here.

// A word ends at any of these.
pub const gaps = ascii_set(" \t\n\r\u{c}|()")

// A word's notes end at its length or its pin.
const after_notes = ascii_set(":@")

// A pasted tune may begin with a byte order mark, which is no part of its first word.
pub fn without_byte_order_mark(text: Str) -> Str { text.trim_prefix("\u{feff}") }

// Any other word is a rest, or the nothing that's between two gaps. A misprint counts as a chord.
pub fn is_chord(word: Str) -> Bool { not word.is_empty() and word.cut_in(after_notes).0 != "-" }

// A bar line or an opening bracket that touches the last word goes with it.
pub fn before_last_word(text: Str) -> Str {
  gap = text.bytes.find_last_where(byte => gaps.has(byte)) else return ""
  if text[gap] == ')' { text[..gap + 1] } else { text[..gap].trim_end() }
}
