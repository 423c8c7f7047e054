import test_tabs { open_tab }
import ../helpers { NoAudio, fingering, open_own_tune, text_of }
import ../state/speaker { Audio }

with test_tabs, Audio = NoAudio {}

test "the piano enters a tune, and says which way each note is played" {
  tab = open_tab("/")
  tab.click("My own tune")
  tab.click("Add C4: push or pull")
  tab.click("1½")
  tab.click("Add F4: pull")
  tab.click("Rest")
  tab.click("Add G♯5: not on this box")
  expect tab.value("Notes") == "C4 F4:3/2 -:3/2 G#5:3/2"
  tab.click("Remove the last note")
  expect tab.value("Notes") == "C4 F4:3/2 -:3/2"
}

test "removing the last note takes its pin and a bar line that touches it, and then its slur" {
  tab = open_own_tune("C (D@push=T|E:2@pull=T)", box: "G/C", tempo: 60)
  for left in ["C (D@push=T)", "C", ""] {
    tab.click("Remove the last note")
    expect tab.value("Notes") == left
  }
}

test "a tune that's one note too long has a fingering once that's removed" {
  set_time_limit(120s)
  tab = open_own_tune("", box: "G/C", tempo: 60)
  tab.paste("Notes", "C ".repeat(601).trim())
  expect text_of(tab, ".troubles p") == "That's more than 600 notes. Try one part at a time."
  expect fingering(tab) == ""
  tab.click("Remove the last note")
  expect text_of(tab, "#summary").starts_with("600 notes")
}
