test "a text is a tune, ABC to convert, or refused with a reason" {
  expect Reading.of("C |") == :tune(notation.parse("C |"))
  expect Reading.of("H") == :refused("“H” isn't a note. Try C, F#4 or Bb5, or C+E+G for a chord.")
  expect Reading.of("L:1/4\nK:G\nF") == :convertible("F#4", none)
  expect Reading.of("K:H\nF") == :refused("This ABC can't be read at “K:H”.")
}
