import ./tuning { Direction, Tuning }

fn tidied(text: Str) -> Text { print(parse(text)) }

test "notes, chords, rests and bars are read, each with its length" {
  expect tidied("c  D5:2|f#:0.5 -:1.5\nC+E+G:2/3") == "C4 D5:2 | F#4:1/2 -:3/2\nC4+E4+G4:2/3"
  expect parse("A:1/4") == [:notes([Note { letter: :a }], 12, none)]
  expect parse("  ").is_empty()
}

test "a byte order mark at the start and a line break at the end make no mark" {
  expect tidied("\u{feff}C\r\nD\r\n") == "C4\nD4"
  expect tidied("C\n\n") == "C4\n"
  expect parse("\u{feff}\u{feff}C") fails Misprint.not_a_note("\u{feff}C")
}

test "a pitch that's written twice in a chord counts once" { expect tidied("C#+E+Db") == "C#4+E4" }

test "a misprint is quoted" {
  expect parse("C H D") fails Misprint.not_a_note("H")
  expect parse("C+") fails Misprint.not_a_note("C+")
  expect parse("C+D+E+F+G+A") fails Misprint.large_chord("C+D+E+F+G+A")
}

test "a length has to be a sensible number of beats" {
  word = each("C:", "C:0", "C:-1", "C:1/0", "C:0/0", "C:65", "C:x", "C:1e300", "C:1:1")
  expect parse(word) fails Misprint.bad_length(_)
}

test "a pin comes after the length, in either case" {
  expect tidied("c@PULL G:2@Push=y|C+E:1/2@push=dF D6@push=[ E6@push=;")
    == "C4@pull G4:2@push=Y | C4+E4:1/2@push=DF D6@push=[ E6@push=;"
  expect tidied("C#+E+Db@pull=ER") == "C#4+E4@pull=ER"
}

test "a malformed pin is a misprint, and so is one on a rest" {
  word = each(
    "C@",
    "C@up",
    "C@push=",
    "C@=D",
    "C@push:2",
    "C@push@pull",
    "C@push=D=D",
    "C@push=M",
    "C@push=é",
    "C@push=DF",
    "C+E@push=D",
    "C+E@push=D+F",
  )
  expect parse("D {word} E") fails Misprint.bad_pin("{word}")
  expect parse("-@push") fails Misprint.pinned_rest("-@push")
  expect parse("-:2@") fails Misprint.pinned_rest("-:2@")
  expect parse("C @push") fails Misprint.not_a_note("@push")
}

test "a slur's brackets may have spaces or none, and it may cross bars and lines" {
  expect tidied("c(d e@push=f)( - f|g+b:2\na - )|(\nc)")
    == "C4 (D4 E4@push=F) (- F4 | G4+B4:2\nA4 -) | (\nC4)"
}

test "a slur that's open, unopened, nested or empty is a misprint, on its own line" {
  (text, misprint) = each(
    ("(C D", Misprint.open_slur(1)),
    ("(C)\nD (E\nF", Misprint.open_slur(2)),
    ("C D)", Misprint.stray_bracket(1)),
    ("(C\n\nD))", Misprint.stray_bracket(3)),
    (")C(", Misprint.stray_bracket(1)),
    ("(C (D) E)", Misprint.nested_slur(1)),
    ("(\n(C))", Misprint.nested_slur(2)),
    ("C () D", Misprint.empty_slur(1)),
    ("C (-) D", Misprint.empty_slur(1)),
    ("(C)\n(|\n)D", Misprint.empty_slur(2)),
    ("(C D):2", Misprint.not_a_note(":2")),
    ("(C D)@push", Misprint.not_a_note("@push")),
  )

  _ = parse(text) catch found {
    expect found == misprint
    return
  }

  panic("it was read")
}

test "a tune can have 600 notes" {
  expect parse("C ".repeat(600)).size == 600
  expect parse("(C)".repeat(600)).size == 1800
  expect parse("C ".repeat(601)) fails Misprint.too_long
}

test "any text is read or refused, without a panic" (text: Text) {
  _ = parse(text) catch _ { return }
}

test "every length reads back" (length: Length) {
  expect parse(print([:rest(length)])) == [:rest(length)]
}

test "transposing moves the notes, and keeps everything else" {
  moved = transposed(parse("C E:2 |\n- B+D5"), 2)
  expect moved.map(marks => print(marks)) == "D4 F#4:2 |\n- C#5+E5"
  expect transposed(parse("C@pull E:2@push=F"), 2) == parse("D@pull F#:2@push=F")
  expect transposed(parse("(C - E)(F)"), 2) == parse("(D - F#)(G)")
  expect transposed(parse("C0"), -1) is none
}

// A transposed tune is printed into the editor and read again, which its proof doesn't cover.
test "a printed tune reads back" (written: List<(Note, Note, Length, Bool, Direction?, u8?)>) {
  box = Tuning.g_c.buttons()
  var marks = List<Mark>()
  for (low, high, length, ends_line, direction, button) in written {
    marks.extend([:rest(length), if ends_line { :line_break } else { :bar }])
    notes: List<Note> = if low.pitch() == high.pitch() { [low] } else { [low, high] }
    keys = button.map(first => List.filled_by(notes.size, i => box[(first + i) % box.size].cap()))
    marks.push(:notes(notes, length, direction.map(way => Pin {
      direction: way,
      keys: keys else [],
    })))
  }

  expect parse(print(marks)) == marks
}

test "removing the last word leaves the notes before it" {
  expect without_last_word(each("C D E:2 ", "C D|E", "C D |", "C D\nE♭")) == "C D"
  expect without_last_word(each("C", " ")) == ""
}

test "removing the last word never leaves half a slur, or an empty one" {
  (text, expected) = each(
    ("(C D E)", "(C D)"),
    ("( C\nD ) ", "( C)"),
    ("(C -)", "(C)"),
    ("(C D)E", "(C D)"),
    ("(C D) |", "(C D)"),
    ("(C D)(E)", "(C D)"),
    ("C ( D )", "C"),
    ("C (- D)", "C -"),
    ("(C)", ""),
    ("C (D", "C"),
    ("C D)", "C D"),
    ("(H D)", "(H)"),
    ("(-:x D)", "(-:x)"),
    ("(-) C D)", "-) C"),
  )

  expect without_last_word(text) == expected
}
