// Key signatures, as ABC's K: field names them.
import ../rules/note { Accidental, Letter, Note }

// A negative number of sharps is a number of flats. More than seven would have to be doubled.
type Sharps = Int where -7 <= it <= 7

pub data Key { sharps: Sharps = 0 }

// Reads a key such as "G", "Bb", "F#m" or "A dorian". A treble clef after it changes no note.
pub fn Key.parse(text: Str) -> Key? {
  words = text.lower_ascii().words().list().join(" ")
  name = (words.strip_suffix(" clef=treble") else words).replace(" ", "")
  size = if name.bytes.get(1) is some('#' | 'b') { 2 } else { 1 }
  tonic = try Note.parse(name.first_bytes(size))
  shift = try mode_shift(name[size..])
  sharps = fifths_from_f(tonic.letter) - 1 + 7 * tonic.accidental.semitones + shift
  Key { sharps: try Sharps.of(sharps) }
}

pub fn Key.accidental(self, letter: Letter) -> Accidental {
  place = fifths_from_f(letter)
  if place < @sharps { :sharp } else if 6 - place < -@sharps { :flat } else { :natural }
}

// Keys gain their sharps in this order, and their flats in the reverse.
table fifths_from_f(letter: Letter) -> Int {
  :f => 0
  :c => 1
  :g => 2
  :d => 3
  :a => 4
  :e => 5
  :b => 6
}

// How many more sharps a mode has than the major key on the same note.
fn mode_shift(mode: Str) -> Int? {
  match mode {
    "lyd" | "lydian" => 1
    "" | "maj" | "major" | "ion" | "ionian" => 0
    "mix" | "mixolydian" => -1
    "dor" | "dorian" => -2
    "m" | "min" | "minor" | "aeo" | "aeolian" => -3
    "phr" | "phrygian" => -4
    else => none
  }
}
