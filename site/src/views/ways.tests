import test_tabs { BrowserTab, css, wait }
import ../helpers { NoAudio, fingering, hold, open_own_tune, select_note, text_of }
import ../state/speaker { Audio }

with test_tabs, Audio = NoAudio {}

fn ways(tab: BrowserTab) -> Text { text_of(tab, ".ways button") }

fn chosen_way(tab: BrowserTab) -> Text { text_of(tab, ".ways [aria-pressed=true]") }

test "a selected note lists its ways on this box, whatever its pin and the row" {
  tab = open_own_tune("C@push - F | G+B", box: "G/C", tempo: 60)
  tab.click("Inner")
  select_note(tab, 0)
  expect ways(tab) == "Push D / Pull R / Let the coach choose"
  select_note(tab, 1)
  expect ways(tab) == "Pull F / Let the coach choose"
  select_note(tab, 2)
  expect ways(tab) == "Push G U / Push Y U / Let the coach choose"
  expect tab.value("Notes") == "C@push - F | G+B" and tab.is_disabled("Stop")
}

test "picking a way writes its pin, and letting the coach choose removes it" {
  tab = open_own_tune("-  c@PUSH|e+C:2 G", box: "G/C", tempo: 60)
  select_note(tab, 1)
  expect chosen_way(tab) == "Let the coach choose"
  tab.click("Pull T R")
  expect tab.value("Notes") == "-  c@PUSH|e+C:2@pull=TR G" and chosen_way(tab) == "Pull T R"
  expect fingering(tab).starts_with("Push D / Pull T R")
  tab.click("Let the coach choose")
  expect tab.value("Notes") == "-  c@PUSH|e+C:2 G"
}

test "picking a way is an ordinary edit, which ends an Undo and a practice" {
  tab = open_own_tune("C D", box: "G/C", tempo: 60)
  tab.click("Keep this fingering")
  tab.click("Practice")
  select_note(tab, 1)
  expect tab.is_visible("Undo") and not tab.is_disabled("Stop")
  tab.click("Push T")
  expect not tab.is_visible("Undo") and tab.is_disabled("Stop")
}

test "matching bars take the selected bar's pins, and removing them gives back what was typed" {
  tab = open_own_tune("c  D:2 | E | C4 D:2 | C D", box: "G/C", tempo: 60)
  select_note(tab, 0)
  expect ways(tab) == "Push D / Pull R / Let the coach choose"
  tab.click("Pull R")
  select_note(tab, 1)
  tab.click("Push T")
  expect tab.value("Notes") == "c@pull=R  D:2@push=T | E | C4 D:2 | C D"
  tab.click("Finger matching bars like this")
  expect tab.value("Notes") == "c@pull=R  D:2@push=T | E | C4@pull=R D:2@push=T | C D"
  tab.click("Remove all pins")
  expect tab.value("Notes") == "c  D:2 | E | C4 D:2 | C D"
}

test "matching bars pins the coach's own choices, replaces other pins, and can be undone" {
  tab = open_own_tune("C@pull G@push=Y\nC G", box: "G/C", tempo: 60)
  tab.click("Inner")
  select_note(tab, 3)
  tab.click("Finger matching bars like this")
  expect tab.value("Notes") == "C@push=D G@push=G\nC@push=D G@push=G"
  tab.click("Undo")
  expect tab.value("Notes") == "C@pull G@push=Y\nC G"
}

test "bars match whatever their slurs, which pinning and unpinning leave alone" {
  tab = open_own_tune("(F A)|F (A|F) A", box: "G/C", tempo: 60)
  tab.click("Inner")
  select_note(tab, 0)
  tab.click("Finger matching bars like this")
  expect tab.value("Notes") == "(F@pull=F A@pull=G)|F@pull=F (A@pull=G|F@pull=F) A@pull=G"
  tab.click("Remove all pins")
  expect tab.value("Notes") == "(F A)|F (A|F) A"
}

test "during a practice, matching bars take what the coach has changed the plan to" {
  tab = open_own_tune("E E | E E", box: "G/C", tempo: 60)
  tab.click("Practice")
  _ = hold(tab, "g left", time: 2300ms)
  expect fingering(tab) == "Push F / Push F / Pull T / Pull T"
  select_note(tab, 2)
  tab.click("Finger matching bars like this")
  expect tab.value("Notes") == "E@pull=T E@pull=T | E@pull=T E@pull=T"
}

test "the keyboard selects a note, picks a way and comes back to the chart" {
  set_time_limit(120s)
  tab = open_own_tune("C D", box: "G/C", tempo: 60)
  tab.set_reduced_motion(true)
  tab.press_in(css("#move-0 > button"), "enter")
  tab.press("tab")
  expect tab.is_focused("Push D")
  for key in ["tab", "enter", "escape"] { tab.press(key) }
  expect tab.value("Notes") == "C@pull=R D"
  expect ways(tab) == "" and tab.is_focused(css("#move-0 > button"))
}

test "a key that's let go while a note is selected comes up" {
  tab = open_own_tune("C D", box: "G/C", tempo: 60)
  tab.key_down("g")
  select_note(tab, 0)
  tab.key_up("g")
  expect hold(tab, "d left") == "C4"
}

test "on a phone the ways are in sight and in reach, and don't move the piano" {
  set_time_limit(120s)
  tab = open_own_tune("C E G C E G C2+G3+C+E+G:1/2", box: "G/C", tempo: 60)
  tab.set_reduced_motion(true)
  tab.resize(360, 700)
  for index in [0, 6] {
    tab.hover(css("#move-{index} > button"))
    piano = tab.bounding_box(css(".piano"))
    tab.tap(css("#move-{index} > button"))
    wait(100ms)
    for box in tab.bounding_boxes(css(".selection button")) {
      expect 0.0 <= box.x and box.x + box.width <= 360.0 and box.height >= 32.0
      expect 0.0 <= box.y and box.y + box.height <= 700.0
    }

    tab.tap(css(".ways button:first-child"))
    expect tab.bounding_box(css(".piano")) == piano
  }

  expect tab.value("Notes") == "C@push=D E G C E G C2+G3+C+E+G:1/2@push=ZSDFG"
}
