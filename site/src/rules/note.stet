// Notes as people write them, and the pitches that they stand for.

// A pitch counts semitones as MIDI does, so middle C is 60.
pub type Pitch = Int

pub table Letter | title: Str | semitones: Int {
  c              | "C"        | 0
  d              | "D"        | 2
  e              | "E"        | 4
  f              | "F"        | 5
  g              | "G"        | 7
  a              | "A"        | 9
  b              | "B"        | 11
}

pub table Accidental | sign: Str | typed: Str | semitones: Int {
  natural            | ""        | ""         | 0
  sharp              | "♯"       | "#"        | 1
  flat               | "♭"       | "b"        | -1
}

pub type Octave = Int where 0 <= it <= 9

// A note keeps its spelling, so that someone who wrote D♭ is never told about C♯.
pub data Note { letter: Letter, accidental: Accidental = :natural, octave: Octave = 4 }

pub fn Note.pitch(self) -> Pitch {
  12 * (@octave + 1) + @letter.semitones + @accidental.semitones
}

pub fn Note.name(self) -> Text { "{@letter.title}{@accidental.sign}{@octave}" }

// The name in characters that any keyboard has.
pub fn Note.typed(self) -> Text { "{@letter.title}{@accidental.typed}{@octave}" }

// Reads a note such as "F#5" or "bb3". One with no octave is in middle C's.
pub fn Note.parse(text: Str) -> Note? {
  plain = text.lower_ascii().replace("♯", "#").replace("♭", "b")
  letter = try Letter.all.first_where(letter => plain.starts_with(letter.name))
  rest = plain[1..]
  accidental = Accidental.all.last_where(sign => rest.starts_with(sign.typed)) else :natural
  digits = rest[accidental.typed.size..]
  if digits.is_empty() { return Note { letter, accidental } }
  Note { letter, accidental, octave: try Octave.of(try digits.parse_digits(10)) }
}

// The usual spelling of a pitch, or none if it's too high or too low to write.
pub fn Note.at(pitch: Pitch) -> Note? {
  (letter, accidental) = usual_spelling(pitch.floor_mod(12))
  Note { letter, accidental, octave: try Octave.of(pitch.floor_div(12) - 1) }
}

table usual_spelling(semitones: Int) -> (Letter, Accidental) {
  0    => (:c, :natural)
  1    => (:c, :sharp)
  2    => (:d, :natural)
  3    => (:e, :flat)
  4    => (:e, :natural)
  5    => (:f, :natural)
  6    => (:f, :sharp)
  7    => (:g, :natural)
  8    => (:g, :sharp)
  9    => (:a, :natural)
  10   => (:b, :flat)
  else => (:b, :natural)
}

pub proof fn spelling_keeps_the_pitch(pitch: Pitch) {
  claim if Note.at(pitch) is some(note) { note.pitch() == pitch } else { not (12 <= pitch < 132) }
}

pub fn pitch_name(pitch: Pitch) -> Text {
  (Note.at(pitch) else panic("every reed's pitch can be written")).name()
}
