// A learner's choice of how to play one chord, as in "@push" or "@push=DF".
import ./tuning { Button, Direction, is_key }

// `keys` has one for each of the chord's notes, or is empty if only the direction is fixed.
pub data Pin { direction: Direction, keys: List<Text> = [] } where keys.all(key => is_key(key))

// Reads what comes after the "@". Its keys needn't be on any one box.
pub fn Pin.parse(text: Str) -> Pin? {
  (way, typed_keys) = text.cut('=')
  direction = try Direction.from_name(way.lower_ascii())
  caps = typed_keys else return Pin { direction }
  keys = caps.upper_ascii().char_list().map(cap => "{cap}")
  if keys.is_empty() or not keys.all(key => is_key(key)) { return none }
  Pin { direction, keys }
}

pub fn Pin.typed(self) -> Text {
  // It never ends the word that it's added to.
  claim result.size > 0 and result[0] == '@'
  claim every byte in result.bytes { not byte.is_space() and byte is not '|' | '(' | ')' }

  if @keys.is_empty() { "@{@direction.name}" } else { "@{@direction.name}={@keys.join("")}" }
}

// Whether the chord's note at `index` may be played on this button.
pub fn Pin.admits(self, index: Int, button: Button) -> Bool {
  @keys.is_empty() or @keys.get(index) == button.cap()
}
