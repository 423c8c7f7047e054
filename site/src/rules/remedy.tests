fn offers(text: Str, loudness: Loudness = :medium) -> List<Text> {
  remedies_for(notation.parse(text), 60, :one_row, loudness).map(remedy => remedy.label())
}

test "a tune in D needs another box or another key" {
  expect offers("D E F# G A") == ["Use the G/C box", "Move it down 2 semitones"]
}

test "a long note needs only as much softening as makes it fit" {
  expect offers("C:5", loudness: :loud) == ["Play it medium"]
  expect offers("C:8", loudness: :loud) == ["Play it soft"]
}

test "nothing is offered if nothing is wrong, or if nothing would help" {
  expect offers(each("C D", "C:20", "C0 C9")).is_empty()
}

test "a change is offered only if every pin would then fit" {
  expect offers("C:8@push", loudness: :loud) == ["Play it soft"]
  expect offers("C:8@pull=D", loudness: :loud).is_empty()
  expect offers("C@pull=R") == ["Use the G/C box"]
  expect offers("C#@pull=D") == ["Move it up 1 semitone"]
  expect offers("C#@push=D") == ["Move it down 1 semitone"]
}
