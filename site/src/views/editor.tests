import test_tabs { open_tab }
import ../helpers {
  NoAudio, fingering, hold, open_in_chromium, open_own_tune, percent_open, text_of,
}
import ../state/speaker { Audio }

with test_tabs, Audio = NoAudio {}

test "unavailable notes are named, and depend on the box" {
  tab = open_tab("/")
  tab.type("Notes", "C Eb F G#")
  expect text_of(tab, ".troubles p") == "Not on this box: E♭4, G♯4."
  tab.click("D/G")
  expect text_of(tab, ".troubles p") == "Not on this box: C4, E♭4, F4, G♯4."
  tab.click("B/C")
  expect text_of(tab, ".troubles p") == ""
}

test "a misprint is quoted" {
  tab = open_tab("/")
  tab.type("Notes", "C H")
  expect text_of(tab, ".troubles p") == "“H” isn't a note. Try C, F#4 or Bb5, or C+E+G for a chord."
}

test "a malformed pin is quoted, and so is one on a rest" {
  (word, advice) = each(
    ("C@up", "needs a pin such as @push or @pull, or @push=DF with one key for each note."),
    ("C+E@push=D", "needs a pin such as @push or @pull, or @push=DF with one key for each note."),
    ("-@push", "is a rest, which can't have a pin."),
  )

  tab = open_own_tune("G {word}", box: "G/C", tempo: 60)
  expect text_of(tab, ".troubles p") == "“{word}” {advice}"
}

test "the help shows a pin's form" {
  expect text_of(open_tab("/"), "#notation div") == "A@pull pins a direction G:2@push=Y and keys"
}

test "the help shows a slur's form" {
  expect text_of(open_tab("/"), "#notation").contains("(C D E) a slur, with no breath in it")
}

test "a misprinted slur says what's wrong, and has no fingering" {
  (notes, message) = each(
    ("(C D", "A slur on line 1 is never closed. Put a “)” after its last note."),
    ("C D)", "A “)” on line 1 closes nothing. A slur begins with a “(”."),
    ("(C (D) E)", "A slur on line 1 is inside another. Close the first one before it."),
    ("C () D", "A slur on line 1 has no note. It needs at least one."),
    ("C (-) D", "A slur on line 1 has no note. It needs at least one."),
  )

  tab = open_own_tune(notes, box: "G/C", tempo: 60)
  expect (text_of(tab, ".troubles p"), fingering(tab)) == (message, "")
}

test "a change of key keeps the slurs on the same notes" {
  tab = open_own_tune("(G A B) C5 (D5 | E5 F#5)", box: "One-row C", tempo: 60)
  expect text_of(tab, ".troubles p") == "Not on this box: F♯5."
  tab.click("Move it up 5 semitones")
  expect tab.value("Notes") == "(C5 D5 E5) F5 (G5 | A5 B5)"
}

test "typing doesn't play, until Escape gives the keys back" {
  tab = open_tab("/")
  tab.focus("Notes")
  expect hold(tab, "d left") == "–"
  tab.press("escape")
  expect hold(tab, "d left") == "C4"
}

test "the arrow keys play at the chosen loudness" {
  tab = open_tab("/")
  tab.click("Loud")
  _ = hold(tab, "d right", time: 1s)
  expect percent_open(tab) == 75
}

test "a missing note comes with a box that has it" {
  tab = open_tab("/")
  tab.click("Greensleeves")
  expect text_of(tab, ".troubles p") == "Not on this box: G♯4."
  tab.click("Use the B/C box")
  expect text_of(tab, "#summary").starts_with("37 notes")
}

test "undo and redo in one tune don't bring in what was typed in another" {
  set_time_limit(120s)
  tab = open_in_chromium()
  tab.click("My own tune")
  tab.press_in("Notes", "g")
  tab.click("First scale")
  tab.press_in("Notes", "ctrl+z")
  tab.press("ctrl+shift+z")
  expect tab.value("Notes") == "C D E F | G A B C5\nB A G F | E D C:2"
}

test "undo and then redo leave the notes alone, however the page last changed them" {
  set_time_limit(120s)
  tab = open_in_chromium()
  tab.set_frame_rate(10)
  for (song, start, change) in [
    ("My own tune", "K:C\nG", "Convert it"),
    ("First scale", "C# ", "Move it up 1 semitone"),
    ("Silent Night", "C ", "Restore the original"),
    ("Drunken Sailor", "C ", "Add F4: pull"),
    ("Greensleeves", "C D ", "Remove the last note"),
  ] {
    tab.click(song)
    tab.type("Notes", start)
    tab.press_in("Notes", "f")
    tab.click(change)
    changed = tab.value("Notes")
    tab.press_in("Notes", "ctrl+z")
    tab.press("ctrl+shift+z")
    expect tab.value("Notes") == changed
  }
}

test "the browser's undo takes back what was just typed" {
  set_time_limit(120s)
  tab = open_in_chromium()
  tab.click("My own tune")
  tab.click("Add F4: pull")
  tab.press_in("Notes", "g")
  expect tab.value("Notes") != "F4"
  tab.press("ctrl+z")
  expect tab.value("Notes") == "F4"
}
