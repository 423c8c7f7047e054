import ./helpers { slow_tune }

test "removing every pin leaves the rest of the text, even if it can't be read" {
  expect without_pins("c@pull=R  D♭:2@PUSH|E@pull\r\n\tH@push -@push C@é:2@ F ")
    == "c  D♭:2|E\r\n\tH - C F "
}

test "any text loses its pins without a panic" (text: Text) {
  word = text.replace("|", "").replace("(", "").replace(")", "").words().list().join("")
  expect without_pins("{text} C@{word}").ends_with(" C")
}

test "a pin goes inside a slur's brackets, and removing it leaves them" {
  (push, pull) = (Pin { direction: :push }, Pin { direction: :pull, keys: ["F"] })
  pinned = "(C@push F@pull=F)(- E@push)F@pull=F( G@push -)"
  expect with_pins("(C F@push)(- E)F( G -)", [push, pull, push, pull, push]) == pinned
  expect without_pins(pinned) == "(C F)(- E)F( G -)"
}

table Spelling | typed: Str {
  plain        | "C"
  lower        | "c4:1.0"
  signed       | "D♭5:1/2"
  inverted     | "e+C:2"
  doubled      | "C#+Db"
}

table Gap | typed: Str {
  space   | " "
  wide    | " \t\u{c} "
  bar     | "|"
  bars    | " || "
  line    | "\r\n\n"
  rest    | " -:2|- "
}

table Choice | typed: Str | written: Str | pin: Pin? {
  free       | ""         | ""           | none
  pushed     | "@PUSH"    | "@push"      | Pin { direction: :push }
  pulled     | "@Pull"    | "@pull"      | Pin { direction: :pull }
}

// A tune of more than 600 notes is refused before it has a chart.
type Entries = List<(Spelling, Choice, Choice, Gap)> where it.size <= 600

test "each chord gets its own pin, and all else is left as it was typed" (entries: Entries) {
  start = each("", " ", "- ", "\u{feff}", "\u{feff} ", "\u{feff}- ")
  var text: Text = start, expected: Text = start, bare: Text = start
  for (chord, before, after, gap) in entries {
    text.add("{chord.typed}{before.typed}{gap.typed}")
    expected.add(
      "{chord.typed}{if after == before { after.typed } else { after.written }}{gap.typed}"
    )
    bare.add("{chord.typed}{gap.typed}")
  }

  pins = entries.map(entry => entry.2.pin)
  expect with_pins(text, pins) == expected
  expect slow_tune(expected).map(chord => chord.pin) == pins
  expect without_pins(expected) == bare
}

test "a pin's keys are written in order, up to the very end of the text" {
  keyed = Pin { direction: :push, keys: ["F", "D"] }
  expect with_pins("E+C@push=fd E+C@push E+C", [keyed, keyed, keyed])
    == "E+C@push=fd E+C@push=FD E+C@push=FD"
}
