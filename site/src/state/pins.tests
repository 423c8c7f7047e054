// The controls that write or remove pins. views/ways.tests has those of a selected note.
import test_tabs { css, open_tab }
import ../helpers { NoAudio, edit_unheard, fingering, hold, open_own_tune, select_note, text_of }
import ./speaker { Audio }

with test_tabs, Audio = NoAudio {}

test "a fingering that's kept no longer changes with the tempo or the loudness" {
  tab = open_tab("/")
  tab.click("Drunken Sailor")
  (original, shown) = (tab.value("Notes"), fingering(tab))
  tab.click("Keep this fingering")
  kept = tab.value("Notes")
  expect kept.starts_with("D2+A@pull=XG A:1/2@pull=G ") and kept.count("=") == 36
  expect fingering(tab) == shown and tab.count(css(".keyed")) == 36
  tab.type("Beats a minute", "80")
  expect fingering(tab) == shown
  tab.click("Restore the original")
  expect tab.value("Notes") == original and fingering(tab) != shown
  tab.click("Undo")
  tab.click("Soft")
  expect (tab.value("Notes"), fingering(tab)) == (kept, shown)
}

test "keeping a fingering twice leaves the first Undo" {
  tab = open_own_tune("f@PULL=f  g@PUSH", box: "G/C", tempo: 60)
  tab.click("Outer")
  tab.double_click("Keep this fingering")
  expect tab.value("Notes") == "f@PULL=f  g@push=Y"
  tab.click("Undo")
  expect tab.value("Notes") == "f@PULL=f  g@PUSH"
}

test "what's kept during a practice is what the coach has changed the plan to" {
  tab = open_own_tune("E E E E", box: "G/C", tempo: 60)
  tab.click("Practice")
  expect fingering(tab) == "Push F / Push F / Push F / Push F"
  _ = hold(tab, "g left", time: 2300ms)
  expect fingering(tab) == "Push F / Push F / Pull T / Pull T"
  tab.click("Keep this fingering")
  expect tab.value("Notes") == "E@push=F E@push=F E@pull=T E@pull=T"
}

test "another box or key is offered if the pins would fit it, and leaves them as they are" {
  tab = open_own_tune("G@push=G A@pull=G", box: "G/C", tempo: 60)
  expect fingering(tab) == "Push G / Pull G"
  tab.click("D/G")
  expect (fingering(tab), tab.value("Notes")) == ("", "G@push=G A@pull=G")
  expect text_of(tab, ".offers button")
    == "Remove the pins that don't fit / Use the G/C box / Move it up 7 semitones"
  tab.click("Move it up 7 semitones")
  expect (fingering(tab), tab.value("Notes")) == ("Push G / Pull G", "D5@push=G E5@pull=G")
}

test "the pins that don't fit are named, and can be removed by themselves" {
  tab = open_own_tune("C F@push G@push=D A@pull=U", box: "G/C", tempo: 60)
  expect fingering(tab) == ""
  expect text_of(tab, ".troubles p") == "Can't be played as pinned: F4@push, G4@push=D."
  tab.click("Remove the pins that don't fit")
  expect tab.value("Notes") == "C F G A@pull=U" and fingering(tab).ends_with("/ Pull U")
  tab.click("Undo")
  expect tab.value("Notes") == "C F@push G@push=D A@pull=U"
}

test "a pin on a missing note, or on one that's too long, isn't one that doesn't fit" {
  tab = open_own_tune("C#@push f@PUSH  c:7@PULL", box: "G/C", tempo: 60)
  tab.click("Remove the pins that don't fit")
  expect tab.value("Notes") == "C#@push f  c:7@PULL"
  expect not tab.is_visible("Remove the pins that don't fit")
}

test "all the pins can be removed, with or without a fingering" {
  (typed, bare) = each(
    ("c@pull  D:2@push=t|E", "c  D:2|E"),
    ("F@push C#@pull", "F C#"),
    ("C@up H@push -@pull", "C H -"),
  )
  tab = open_own_tune(typed, box: "G/C", tempo: 60)
  tab.click("Remove all pins")
  expect tab.value("Notes") == bare and tab.is_disabled("Remove all pins")
  tab.click("Undo")
  expect tab.value("Notes") == typed
}

test "a change of pins doesn't overwrite an edit that this tab never heard of" {
  tab = open_own_tune("G@push A", box: "G/C", tempo: 60)
  edit_unheard(tab, "G@push A", "G@push A B")
  tab.click("Remove all pins")
  expect tab.value("Notes") == "G@push A B" and not tab.is_visible("Undo")
  tab.click("Remove all pins")
  expect tab.value("Notes") == "G A B"
}

test "each control has its own notice, and picking a way has none" {
  tab = open_own_tune("C D | C D", box: "G/C", tempo: 60)
  pinned = "C@push=D D@pull=D | C@push=D D@pull=D"
  tab.click("Keep this fingering")
  expect (tab.value("Notes"), text_of(tab, ".undo p")) == (pinned, "Every note is pinned.")
  tab.click("Remove all pins")
  expect (tab.value("Notes"), text_of(tab, ".undo p")) == ("C D | C D", "All the pins are gone.")
  select_note(tab, 0)
  tab.click("Finger matching bars like this")
  matched = (pinned, "That bar and any like it are pinned.")
  expect (tab.value("Notes"), text_of(tab, ".undo p")) == matched
  select_note(tab, 0)
  tab.click("Push D")
  expect (tab.value("Notes"), text_of(tab, ".undo p")) == matched and tab.is_visible("Undo")
  tab.click("Pull R")
  expect tab.value("Notes") == "C@pull=R D@pull=D | C@push=D D@pull=D"
  expect not tab.is_visible("Undo")
}
