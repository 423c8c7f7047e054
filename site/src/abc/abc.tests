fn converted(music: Str, in_key: Str = "C") -> Text {
  notation.print(read("X:1\nT:A test\nL:1/4\nK:{in_key}\n{music}").marks)
}

test "octaves, lengths, rests and chords" {
  expect converted("C, C c c' z2 D/ E3/2 [CE]2") == "C3 C4 C5 C6 -:2 D4:1/2 E4:3/2 C4+E4:2"
  expect converted("A>B A<B (3CDE F") == "A4:3/2 B4:1/2 A4:1/2 B4:3/2 C4:2/3 D4:2/3 E4:2/3 F4"
}

test "the unit is an eighth, or a sixteenth in a short meter" {
  expect notation.print(read("M:6/8\nK:C\nC").marks) == "C4:1/2"
  expect notation.print(read("M:2/4\nK:C\nC").marks) == "C4:1/4"
}

test "the key and the mode set the sharps and flats" {
  expect converted("FCGB", in_key: each("D", "Edor", "A mixolydian", "Bm")) == "F#4 C#4 G4 B4"
  expect converted("BEAF", in_key: each("Bb", "Gmin")) == "Bb4 Eb4 A4 F4"
}

test "a key that needs double sharps or flats is refused" {
  expect converted("F", in_key: each("G#", "Dbm")) fails Unreadable { .. }
}

test "an accidental lasts to the bar line, or over it by a tie" {
  expect converted("=F F | F", in_key: "G") == "F4 F4 | F#4"
  expect converted("^G- | G G") == "G#4:2 | G4"
}

test "a tie doesn't swallow a note that has an accidental of its own" {
  expect converted("F-^F G") == "F4 F#4 G4"
  expect converted("F- | =F G", in_key: "G") == "F#4 | F4 G4"
}

test "a tie carries an accidental into a chord" {
  expect converted("[^FA]- | [Fd]") == "F#4+A4 | F#4+D5"
  expect converted("[^FA]- | [AF]") == "F#4+A4:2"
}

test "repeats and their endings are written out" {
  expect converted("C |: D | E :| F") == "C4 | D4 | E4 | D4 | E4 | F4"
  expect converted("C |1 D :|2 E || F :|") == "C4 | D4 | C4 | E4 | F4 | F4"
  expect converted("|: C :: D :|") == "C4 | C4 | D4 | D4"
}

test "a double bar before a first ending doesn't lose the repeat" {
  expect converted("C ||[1 D :|[2 E |]") == "C4 | D4 | C4 | E4"
}

test "a triplet's colons aren't a repeat" {
  expect converted("C (3::DEF") == "C4 D4:2/3 E4:2/3 F4:2/3"
}

test "endings that could be played in several ways are refused" {
  expect converted(
    each("|: C |1 D :|2 E :|", "|: C |1 D :|2 E :: F :|", "C |1 D |2 E")
  ) fails UnclearEndings {}
}

test "ornaments, guitar chords, slurs and comments are left out" {
  expect converted(`"Am"~A {g}(B c) !trill!d % e`) == "A4 B4 C5 D5"
}

test "an exclamation mark that names no ornament is a line break" {
  expect converted("C D|!E F|G A|!B c|") == "C4 D4 | E4 F4 | G4 A4 | B4 C5"
}

test "a line that begins with a note and a repeat sign is music" {
  expect converted("C\nD::E:|") == "C4\nD4 | C4\nD4 | E4 | E4"
}

test "a thick bar line, a treble clef, double dots and a duplet are read" {
  expect notation.print(read("X:1\nL:1/4\nK:D clef=treble\n[|F>>c|(2AB|F<<c|]").marks)
    == "F#4:7/4 C#5:1/4 | A4:3/2 B4:3/2 | F#4:1/4 C#5:7/4"
}

test "the key can change within a line, but only to a key" {
  expect converted("Fc|[K:C]Fc|", in_key: "D") == "F#4 C#5 | F4 C5"
  expect converted("Fc|[K:H]Fc|", in_key: "D") fails Unreadable { near: "K:H" }
}

fn sounds(music: Str, in_key: Str = "C") -> List<Mark> {
  read("L:1/4\nK:{in_key}\n{music}").marks.filter(mark => mark is :notes(_, _, _) | :rest(_))
}

table Sign   | text: Str {
  no_sign    | ""
  single     | "|"
  double     | "||"
  repeat     | ":|"
  two_repeat | "::"
}

table Extra    | text: Str {
  nothing      | ""
  new_line     | "\n"
  continued    | "\\\n"
  old_new_line | "! "
  comment      | "% A B\n"
  lyrics       | "\nw:a fade\n"
  trill        | "!trill!"
  swell        | "!<(!"
  roll         | "~"
  grace_notes  | "\{ga}"
  guitar_chord | `"G/B"`
}

test "no layout or ornament changes what's played" (steps: List<(Extra, Letter, Sign)>) {
  plain = steps.map(((_, letter, sign)) => "{letter.title} {sign.text}").join(" ")
  dressed = steps.map(((extra, letter, sign)) => "{extra.text}{letter.title}{sign.text}").join("")
  expect sounds(dressed) == sounds(plain)
}

test "a blank line is blamed for a second tune, even one that has its own X:" {
  expect converted("GA|\n\nX:2\nK:D\nFc|dc|BA|GF|ED|CB,|A,G,|") fails PastTheEnd {
    near: "Fc|dc|BA|GF|ED|CB,|A",
  }
}

table Line | text: Str          | notes: Str? {
  empty    | ""                 | none
  spaces   | " \t\r"            | none
  remark   | "% a bad edge"     | none
  words    | "W:a faded cab"    | none
  part     | "P:B"              | none
  opening  | "|"                | ""
  bar      | "GA|"              | "GA"
  indented | "  Bc % the turn"  | "Bc"
  prose    | "Added a bad edge" | "Addedabadedge"
}

test "a tune is the notes up to its first blank line, and is refused if music comes after that" (
  lines: List<Line>,
) {
  music = lines.map(line => line.text).join("\n")
  first_note = lines.find_where(line => (line.notes else "") != "") else lines.size
  blank = lines[first_note..].find_where(line => line is :empty | :spaces)
  end = blank.map(at => first_note + at) else lines.size
  is_refused = lines[end..].any(line => line.notes is not none)

  played = sounds(music) catch _ {
    expect is_refused
    return
  }

  expect not is_refused and played == sounds(lines[..end].map(line => line.notes else "").join(""))
}

// Each spelling, and a plainer one that means the same.
table Spelling  | text: Str                | plain: Str {
  notes         | "Fc"                     | "Fc"
  sharpened     | "^G"                     | "^G"
  tied          | "F-"                     | "F-"
  bar_line      | "G|"                     | "G|"
  repeat_sign   | "G:|"                    | "G:|"
  thick_bar     | "G[|"                    | "G||"
  thick_repeat  | "G[|:"                   | "G||:"
  inline_major  | "[K:D]"                  | "\nK:D\n"
  inline_minor  | "[K: G minor ]"          | "\nK:Gm\n"
  clef          | "\nK:Bb clef=treble\n"   | "\nK:Bb\n"
  inline_clef   | "[K:E dor  clef=treble]" | "\nK:Edor\n"
  dotted        | "F>c"                    | "F3/2c/"
  double_dotted | "F>>[ce]"                | "F7/4[ce]/4"
  snapped       | "z2<<c2"                 | "z/c7/2"
  duplet        | "(2F[ce]"                | "F3/2[ce]3/2"
  with_colons   | "(2::z/G/"               | "z3/4G3/4"
  dotted_duplet | "((2F>>c)"               | "F21/8c3/8"
  triplet       | "(3FGc"                  | "F2/3G2/3c2/3"
}

test "every spelling means the same as its plainer one, wherever it comes" (parts: List<Spelling>) {
  // Each part begins with a note, so that no line is blank.
  expect sounds(parts.map(part => "A{part.text}").join(""))
    == sounds(parts.map(part => "A{part.plain}").join(""))
}

test "a clef, a field or a rhythm that would have to be guessed at is refused" {
  for key in ["D clef=bass", "D clef=treble-8", "D clef=treble octave=1", "clef=treble"] {
    expect converted("C", in_key: key) fails Unreadable { .. }
    expect converted("C[K:{key}]C") fails Unreadable { .. }
  }

  for music in ["[K:D C", "[V:2]C", "A>>>B", "A><B", "(2:3:4ABCD", "(3A(2BCD", "(2A(3BCD"] {
    expect converted(music) fails Unreadable { .. }
  }
}

table Prefix | text: Str | semitones: Int? {
  bare       | ""        | none
  sharpened  | "^"       | 1
  flattened  | "_"       | -1
  restored   | "="       | 0
}

// Each list has the pitches that sound in one beat.
fn beats(marks: [Mark]) -> List<List<Int>> {
  marks.flat_map(mark => {
    :notes(notes, length, _) = mark else return []
    List.filled(length / ticks_per_beat, notes.map(note => note.pitch()).sorted())
  })
}

test "a tied note has its own accidental or else the one before, and holds only the same pitches" (
  first: Prefix,
  second: Prefix,
) {
  (key, key_semitones) = each(("C", 0), ("G", 1))
  bar = each("", "|", "|\n")
  (partner, partner_pitch) = each(("A", 69), ("d", 74))
  held = 65 + (first.semitones else key_semitones)
  tied = second.semitones.map(semitones => 65 + semitones) else held

  alone = sounds("{first.text}F-{bar}{second.text}F", in_key: key)
  expect beats(alone) == [[held], [tied]] and (alone.size == 1) == (tied == held)

  chords = sounds("[{first.text}FA]-{bar}[{partner}{second.text}F]", in_key: key)
  expect beats(chords) == [[held, 69], [tied, partner_pitch]]
  expect (chords.size == 1) == (tied == held and partner == "A")
}

type Form = once | twice | with_endings

table FirstEnding | text: Str {
  short           | "|1"
  bracketed       | "|[1"
  after_double    | "||[1"
  on_next_line    | "||\n[1"
}

table SecondEnding | text: Str {
  joined           | ":|2"
  spaced           | ":| [2"
  below            | ":|\n|2"
}

// `is_slipped` is a usual mistake: a second ending that's closed with a repeat sign.
data Part { form: Form, has_sign: Bool, first: FirstEnding, second: SecondEnding, is_slipped: Bool }

test "parts are played in the order that a musician would, or refused if they have a slip" (
  parts: List<Part>,
) {
  var music = "", expected = ""
  for part in parts {
    if part.form != :once and part.has_sign { music.add("|:") }
    music.add("C | (3::DDD ")
    expected.add("C (3DDD ")
    match part.form {
      :once => music.add("||\n")
      :twice => {
        music.add(":|\n")
        expected.add("C (3DDD ")
      }
      :with_endings => {
        close = if part.is_slipped { ":|" } else { "|]" }
        music.add("{part.first.text} E | F {part.second.text} G {close}\n")
        expected.add("E F C (3DDD G ")
      }
    }
  }

  if parts.any(part => part.form == :with_endings and part.is_slipped) {
    expect sounds(music) fails UnclearEndings {}
  } else {
    expect sounds(music) == sounds(expected)
  }
}

test "what isn't understood is refused" {
  expect converted(
    each("C ^^D", "(5CDEFG", "[CE", "C\nV:2\nE", "C\nX:2", "C0", "C \"D")
  ) fails Unreadable { .. }
  expect converted("C", in_key: "D ^g") fails Unreadable { near: "K:D ^g" }
}

test "any text is read or refused, without a panic" (music: Text, in_key: Text) {
  _ = converted(music, in_key: each("C", in_key)) catch _ { return }
}
