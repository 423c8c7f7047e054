// Replacing the whole of a tune, and Undo.
import test_tabs { BrowserTab, css, open_tab, wait }
import ../helpers { NoAudio, edit_unheard, hold, text_of }
import ./speaker { Audio }

with test_tabs, Audio = NoAudio {}

// The spacing is odd, so that nothing but the very same text will do.
table Rewrite | button: Str                      | typed: Str {
  restoring   | "Restore the original"           | " C  D\n\nE "
  converting  | "Convert it"                     | "K:G\nG^G % mine\n"
  transposing | "Move it up 1 semitone"          | "C#  F G#:2\n"
  unpinning   | "Remove all pins"                | "c@PULL  D@push=t\n"
  fitting     | "Remove the pins that don't fit" | "c@PUSH  F@push\n"
  keeping     | "Keep this fingering"            | "f  d@PULL\n"
}

fn open_rewritten(rewrite: Rewrite) -> BrowserTab {
  tab = open_tab("/")
  tab.set_frame_rate(1)
  tab.click("First scale")
  tab.type("Notes", "")
  tab.paste("Notes", rewrite.typed)
  tab.click(rewrite.button)
  expect tab.value("Notes") != rewrite.typed and tab.is_visible("Undo")
  tab
}

test "a song's own notes can be restored" {
  tab = open_tab("/")
  tab.click("First scale")
  tab.type("Notes", "G")
  tab.click("Restore the original")
  expect tab.value("Notes") == "C D E F | G A B C5\nB A G F | E D C:2"
}

test "moving a tune to another key can be undone, until something else is typed" {
  tab = open_tab("/")
  tab.type("Notes", "C# F G#:2")
  tab.click("Move it up 1 semitone")
  expect tab.value("Notes") == "D4 F#4 A4:2"
  tab.click("Undo")
  expect tab.value("Notes") == "C# F G#:2"
  tab.click("Move it up 1 semitone")
  tab.type("Notes", "C")
  expect not tab.is_visible("Undo")
}

test "Undo outlasts a new tempo and a minute's listening, but not another note" {
  set_time_limit(120s)
  tab = open_tab("/")
  tab.set_frame_rate(4)
  original = tab.value("Notes")
  tab.paste("Notes", " C D E")
  tab.click("Restore the original")
  expect tab.value("Notes") == original
  tab.type("Beats a minute", "140")
  tab.click("Listen")
  wait(1m)
  expect tab.is_visible("Undo")
  tab.click("Undo")
  expect tab.value("Notes") == "{original} C D E" and not tab.is_visible("Undo")
  tab.click("Restore the original")
  tab.press_in("Notes", "g")
  expect not tab.is_visible("Undo")
}

test "Undo gives back just what was replaced, after anything that leaves the notes alone" {
  set_time_limit(120s)
  rewrite = each(Rewrite.all)
  tab = open_rewritten(rewrite)
  for button in ["B/C", "Soft", "Listen", "Stop", "Practice", "First scale"] { tab.click(button) }
  _ = hold(tab, "d left")
  tab.type("Beats a minute", "70")
  open_tab("/").type("Beats a minute", "90")
  wait(2m)
  tab.click("Undo")
  expect (tab.value("Notes"), text_of(tab, "#tempo")) == (rewrite.typed, "Tempo 90")
  expect not tab.is_visible("Undo")
}

type Sequel = typing | piano | deleting | taking_back | other_tune | reloading | typing_elsewhere

test "Undo is gone after any edit, another tune or a reload" {
  set_time_limit(120s)
  tab = open_rewritten(each(Rewrite.all))
  match each(Sequel.all) {
    :typing => tab.press_in("Notes", "g")
    :piano => tab.click("Add F4: pull")
    :deleting => tab.click("Remove the last note")
    :taking_back => for button in ["Rest", "Remove the last note"] { tab.click(button) }
    :other_tune => for button in ["My own tune", "First scale"] { tab.click(button) }
    :reloading => tab.reload()
    :typing_elsewhere => open_tab("/").press_in("Notes", "g")
  }

  wait(100ms)
  expect not tab.is_visible("Undo")
}

test "Undo takes back the latest replacement only" {
  tab = open_rewritten(:transposing)
  tab.click("Restore the original")
  tab.click("Undo")
  expect tab.value("Notes") == "D4 F#4 A4:2" and not tab.is_visible("Undo")
}

test "Undo doesn't overwrite an edit that this tab never heard of" {
  tab = open_rewritten(:transposing)
  edit_unheard(tab, "D4 F#4", "D4 G4")
  tab.click("Undo")
  expect tab.value("Notes") == "D4 G4 A4:2"
}

test "Undo gives back a replaced edit that this tab never heard of" {
  tab = open_tab("/")
  tab.type("Notes", "G A")
  edit_unheard(tab, "G A", "G A B")
  tab.click("Restore the original")
  tab.click("Undo")
  expect tab.value("Notes") == "G A B"
}

test "Undo works when nothing more can be saved" {
  tab = open_tab("/")
  tab.set_storage_full(true)
  tab.type("Notes", "G A")
  tab.click("Restore the original")
  tab.click("Undo")
  expect tab.value("Notes") == "G A"
}

test "Undo and its notice cover no control, on a phone or a laptop" {
  set_time_limit(120s)
  tab = open_rewritten(:converting)
  for (width, height) in [(390, 844), (1280, 800)] {
    tab.resize(width, height)
    tab.hover("Beats a minute")
    offer = tab.bounding_box(css(":has(> button)", showing: "Converted, with"))
    expect tab.bounding_boxes(css("button, input, textarea")).count(it => it.overlaps(offer)) == 1
  }
}
