import test_tabs { open_tab }
import ../helpers { NoAudio }
import ../state/speaker { Audio }

with test_tabs, Audio = NoAudio {}

test "the piano enters a tune, and says which way each note is played" {
  tab = open_tab("/")
  tab.click("My own tune")
  tab.click("Add C4: push or pull")
  tab.click("1½")
  tab.click("Add F4: pull")
  tab.click("Rest")
  tab.click("Add G♯5: not on this box")
  expect tab.value("Notes") == "C4 F4:3/2 -:3/2 G#5:3/2"
  tab.click("Remove the last note")
  expect tab.value("Notes") == "C4 F4:3/2 -:3/2"
}
