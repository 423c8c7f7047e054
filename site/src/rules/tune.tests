test "the tempo sets each chord's time, and rests add up to the pause before the next" {
  chords = chords_of(notation.parse("C:2 - -:1/2 | D+F:1/2 E -"), 120)
  expect chords.map(chord => chord.name()) == ["C4", "D4 + F4", "E4"]
  expect chords.map(chord => chord.milliseconds) == [1000, 250, 500]
  expect chords.map(chord => chord.pause) == [0, 750, 0]
  expect chords.map(chord => chord.starts_bar) == [false, true, false]
}

test "even the shortest note takes some time" {
  expect chords_of(notation.parse("C:1/48"), fastest)[0].milliseconds == 7
}
