test "the tempo sets each chord's time, and rests add up to the pause before the next" {
  chords = chords_of(notation.parse("C:2 - -:1/2 | D+F:1/2 E -"), 120)
  expect chords.map(chord => chord.name()) == ["C4", "D4 + F4", "E4"]
  expect chords.map(chord => chord.milliseconds) == [1000, 250, 500]
  expect chords.map(chord => chord.pause) == [0, 750, 0]
  expect chords.map(chord => chord.starts_bar) == [false, true, false]
}

test "a slur runs from its first note to its last" {
  expect chords_of(notation.parse("C (- D | E\nF -) G (A)(B C)"), 60).map(chord => chord.slur.name)
    == [
      "unslurred", "begins", "continues", "continues", "unslurred", "begins", "begins", "continues",
    ]
}

table Word | typed: Str {
  note     | "c"
  chord    | "D+F:3/2"
  pinned   | "G:2@push=Y"
  rest     | "-:1/2"
  bar      | "|"
  line     | "\n"
}

type Words = List<Word> where it.size <= 10
type Phrases = List<(Words, Words, Words)> where it.size <= 15

test "slurs change none of a tune's notes, lengths or rests" (phrases: Phrases, tempo: Tempo) {
  space = each("", " ")
  var slurred = "", plain = ""
  for (before, first, second) in phrases {
    [outside, start, end] = [before, first, second].map(it => it.map(word => word.typed).join(" "))
      else panic("there are three parts")
    inside = "{start} E {end}".trim()
    slurred.add("{outside}{space}({space}{inside}{space}){space}")
    plain.add("{outside} {inside} ")
  }

  chords = chords_of(notation.parse(slurred), tempo)
  expect chords.map(chord => Chord { ..chord, slur: :unslurred })
    == chords_of(notation.parse(plain), tempo)
}

test "even the shortest note takes some time" {
  expect chords_of(notation.parse("C:1/48"), fastest)[0].milliseconds == 7
}
