fn pitch_of(text: Str) -> Pitch? { Note.parse(text)?.pitch() }

test "a note is a letter, perhaps a sharp or a flat, and perhaps an octave" {
  expect pitch_of("C") == 60
  expect pitch_of("a4") == 69
  expect pitch_of("F#5") == 78
  expect pitch_of("bb3") == 58
  expect pitch_of("E♭") == 63
  expect pitch_of("Cb4") == 59
}

test "anything else isn't a note" {
  expect Note.parse(each("", "H", "C10", "C-1", "C##", "4", "é", "Cé")) is none
}

test "a note is named as it was spelled" {
  expect Note.parse("Db5")?.name() == "D♭5"
  expect pitch_name(73) == "C♯5"
}

test "both forms of a name read back" (note: Note) {
  expect Note.parse(note.typed()) == note
  expect Note.parse(note.name()) == note
}
