// What the chart draws, and how it scrolls.
import test_tabs { BrowserTab, css, open_tab, wait }
import ../helpers { NoAudio, fingering, hold, open_own_tune, select_note, sounding, steps, text_of }
import ../state/speaker { Audio }

with test_tabs, Audio = NoAudio {}

// Each slur on the chart, as the number of its first note and its label.
fn slurs(tab: BrowserTab) -> List<(Int, Text?)> {
  var found = List<(Int, Text?)>()
  for i in 0..tab.count(css("#moves li")) {
    slur = css("#move-{i} .slur")
    if tab.count(slur) > 0 { found.push((i, tab.attribute(slur, "aria-label"))) }
  }

  found
}

const lit_move = "#moves li:has([aria-current=true])"

fn is_in_sight(tab: BrowserTab, selector: Str) -> Bool {
  (chart, part) = (tab.bounding_box(css("#moves")), tab.bounding_box(css(selector)))
  chart.x <= part.x and part.x + part.width <= chart.x + chart.width
}

fn check_sight(tab: BrowserTab) {
  fits = tab.bounding_box(css(lit_move)).width < tab.bounding_box(css("#moves")).width
  expect is_in_sight(tab, if fits { lit_move } else { "[aria-current=true] .caps" })
}

fn use_phone(tab: BrowserTab, width: Int, height: Int) {
  tab.resize(width, height)
  tab.set_frame_rate(10)
}

test "the chart lists each move, and draws the bellows through it" {
  tab = open_own_tune("C:6 D:3 C+E:3", box: "One-row C", tempo: 60)
  expect text_of(tab, ".step") == "Push D C4 / Pull D D4 / Air → Space to 100% / Push D F C4 E4"
  expect text_of(tab, "#summary") == "3 notes · 2 reversals · 1 breath · medium"
  expect tab.attribute(css("li:first-child polyline"), "points") == "0,0 100,100"
  expect tab.attribute(css(".step.pull polyline"), "points") == "0,100 100,50"
  expect tab.attribute(css(".step.valve polyline"), "points") == "0,50 100,0"
}

test "README.md's first tune has the chart and the summary that it gives" {
  tab = open_own_tune("C E G | (F:2 F:2) F:3", box: "G/C", tempo: 60)
  expect text_of(tab, "#summary") == "6 notes · 1 reversal · 1 breath · medium"
  expect fingering(tab) == "Push D / Push F / Push G / Pull F / Pull F / Pull F"
  expect steps(tab) == "Push Push Push Pull Pull Air ← Pull"
  expect slurs(tab) == [(3, "Slur over 2 notes")] and tab.count(css(".slur.broken")) == 0
  expect text_of(tab, ".step small") == "C4 / E4 / G4 / F4 / F4 / to 15% / F4"
  tab.click("Practice")
  expect text_of(tab, "#advice") == "Hold D and push ← for C4"
}

test "a practice draws only 40 notes from the lit one on, but counts them all" {
  set_time_limit(120s)
  tab = open_own_tune("", box: "G/C", tempo: 60)
  tab.paste("Notes", "C D E ".repeat(40))
  select_note(tab, 9)
  tab.click("Practice from here")
  expect tab.count(css("#moves li")) == 49 and text_of(tab, "#summary").starts_with("120 notes")
  tab.click("Stop")
  expect tab.count(css("#moves li")) == 120
}

test "pinned notes are marked on the chart, and so are pinned keys" {
  tab = open_own_tune("C D@pull E@push=F", box: "G/C", tempo: 60)
  expect [0, 1, 2].map(i => tab.count(css("#move-{i} [aria-label=pinned]"))) == [0, 1, 1]
  expect tab.texts(css(".keyed small")) == ["E4"]
}

test "a slur moves the breath, and is on the chart, after a reload too" {
  tab = open_own_tune("F:2 F:2 | F F:2", box: "G/C", tempo: 60)
  expect steps(tab) == "Pull Pull Air ← Pull Pull" and slurs(tab).is_empty()
  tab.type("Notes", "")
  tab.paste("Notes", "F:2 (F:2{each(" | ", "\n")}F F:2)")
  for _ in 0..2 {
    expect steps(tab) == "Pull Air ← Pull Pull Pull" and slurs(tab) == [(1, "Slur over 3 notes")]
    expect text_of(tab, ".broken-slurs") == ""
    tab.reload()
  }
}

test "two slurs that touch are drawn as two, and one note has a slur of its own" {
  tab = open_own_tune("(F:2|F:2)(F:2|F:2)", box: "G/C", tempo: 60)
  expect steps(tab) == "Pull Pull Air ← Pull Pull"
  expect slurs(tab) == [(0, "Slur over 2 notes"), (2, "Slur over 2 notes")]
  tab.type("Notes", "(C) D E")
  expect slurs(tab) == [(0, "Slur over 1 note")]
}

test "a slur's arc reaches from its first note to its last, and no further" {
  set_time_limit(120s)
  tab = open_own_tune("F:3 (- F - F+A:1/2 | F:2 -)(C D) E", box: "G/C", tempo: 60)
  arcs = tab.bounding_boxes(css(".slur"))
  notes = tab.bounding_boxes(css("button.step"))
  expect arcs.map(arc => (arc.x, arc.x + arc.width))
    == [(1, 3), (4, 5)].map(((first, last)) => (notes[first].x, notes[last].x + notes[last].width))
}

test "a slur in Silent Night moves the breath from between “All” and “is”" {
  tab = open_tab("/")
  tab.click("Silent Night")
  expect tab.count(css("#move-9 .valve")) == 1
  slurred = tab.value("Notes").replace("F+D5:2 F+D5 |", "(F+D5:2 F+D5) |")
  tab.type("Notes", "")
  tab.paste("Notes", slurred)
  expect slurs(tab) == [(8, "Slur over 2 notes")] and text_of(tab, "#tempo") == "Tempo 96"
  expect [9, 10].map(i => tab.count(css("#move-{i} .valve"))) == [0, 1]
}

test "a slur that can't be played in one breath is pointed out, until it can" {
  tab = open_own_tune("(C D) (F:4 F:4)", box: "G/C", tempo: 60)
  expect slurs(tab) == [(0, "Slur over 2 notes"), (2, "Slur over 2 notes, with a breath in it")]
  expect tab.count(css(".slur.broken")) == 1
  expect text_of(tab, ".broken-slurs")
    == "Not every slur can be played in one breath. The coach breathes inside those that are dashed on the chart, first before note 4, F4."
  tab.click("Soft")
  expect tab.count(css(".slur.broken, .broken-slurs")) == 0
}

test "the chart scrolls to keep the lit move in sight" {
  set_time_limit(120s)
  tab = open_tab("/")
  tab.set_reduced_motion(true)
  tab.set_frame_rate(10)
  tab.click("Listen")
  wait(14s)
  expect tab.bounding_box(css("[aria-current=true]")).overlaps(tab.bounding_box(css("#moves")))
  expect not tab.bounding_box(css("#move-0")).overlaps(tab.bounding_box(css("#moves")))
}

test "on a phone, each long note is wholly in sight while it waits for her" {
  set_time_limit(120s)
  tab = open_own_tune("C:4 D:4 E:4 F:4 G:4", box: "G/C", tempo: 60)
  use_phone(tab, 390, 844)
  tab.click("Practice")
  wait(100ms)
  for i, keys in ["d left", "d right", "f left", "f right", "g left"] {
    expect is_in_sight(tab, "#move-{i}") and tab.count(css(".played")) == i
    _ = hold(tab, keys, time: 4s)
    wait(100ms)
  }

  expect text_of(tab, "#advice") == "That's the whole tune. Well played!"
}

test "on a small phone, each chord of Silent Night is wholly in sight while it sounds" {
  set_time_limit(120s)
  tab = open_tab("/")
  use_phone(tab, 360, 740)
  tab.click("Silent Night")
  tab.click("Listen")
  var seen = Set<Int>()
  while not tab.is_disabled("Stop") {
    seen.add(tab.count(css(".played")))
    expect is_in_sight(tab, lit_move)
    wait(200ms)
  }

  expect seen.size == 23
}

// Each of four kinds of move comes straight after each of them.
const breadths = """
  C:1/4 C:1/4 -:1/4 G:1/4 C:1/4 F:4 C:1/4 C+E+G+C5+E5:3/4 -:1/4 G:1/4 -:1/4 G:1/4 F:4 -:1/4 G:1/4
  C+E+G+C5+E5:3/4 F:4 F:4 C+E+G+C5+E5:3/4 C+E+G+C5+E5:3/4 C:1/4
  """

test "at any width, the lit move is in sight whatever came before it, or else its keys are" {
  set_time_limit(120s)

  // Only the narrowest has no room for a long note and its breath.
  width = each(260, 360, 700)
  tab = open_own_tune("", box: "G/C", tempo: 60)
  use_phone(tab, width, 800)
  tab.paste("Notes", breadths)
  tab.click("Listen")
  while not tab.is_disabled("Stop") {
    check_sight(tab)
    wait(if sounding(tab) == "F4" { 1s } else { 200ms })
  }
}

test "the lit move stays in sight when the window narrows, or a breath is put before it" {
  set_time_limit(120s)
  tab = open_own_tune("F:4 F:4 F:4 G:4", box: "G/C", tempo: 60)
  use_phone(tab, 844, 390)
  select_note(tab, 3)
  tab.click("Practice from here")
  tab.resize(360, 740)
  wait(200ms)
  expect is_in_sight(tab, lit_move) and tab.count(css("#move-3 .valve")) == 0
  _ = hold(tab, "space left", time: 300ms)
  wait(200ms)
  expect is_in_sight(tab, lit_move) and tab.count(css("#move-3 .valve")) == 1
}
