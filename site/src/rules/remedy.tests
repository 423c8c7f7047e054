fn offers(text: Str, loudness: Loudness = :medium) -> List<Text> {
  remedies_for(notation.parse(text), 60, :one_row, loudness).map(remedy => remedy.label())
}

test "a tune in D needs another box or another key" {
  expect offers("D E F# G A") == ["Use the G/C box", "Move it down 2 semitones"]
}

test "a long note needs only as much softening as makes it fit" {
  expect offers("C:5", loudness: :loud) == ["Play it medium"]
  expect offers("C:8", loudness: :loud) == ["Play it soft"]
}

test "nothing is offered if nothing is wrong, or if nothing would help" {
  expect offers(each("C D", "C:20", "C0 C9")).is_empty()
}
