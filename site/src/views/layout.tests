// The editor's controls stay where they are, whatever the page says or offers.
import test_tabs { BoundingBox, BrowserTab, css, open_tab, wait }
import ../helpers { NoAudio, hold, open_in_chromium, open_own_tune, text_of }
import ../state/speaker { Audio }

with test_tabs, Audio = NoAudio {}

fn piano_places(tab: BrowserTab) -> List<BoundingBox> {
  tab.bounding_boxes(css(".piano .keys, .tools button"))
}

fn layout(tab: BrowserTab) -> (F64, List<BoundingBox>) {
  page = tab.bounding_box(css("main"))
  (page.height, piano_places(tab).map(box => BoundingBox { ..box, y: box.y - page.y }))
}

test "setting the tempo on a phone leaves the slider in sight" {
  set_time_limit(120s)
  tab = open_tab("/")
  tab.set_reduced_motion(true)
  tab.resize(390, 800)
  tab.tap("Beats a minute")
  wait(1s)
  expect 0.0 < tab.bounding_box("Beats a minute").y < 800.0
}

test "on a phone, each of the editor's controls stays where it's tapped, and leaves the keys working" {
  set_time_limit(120s)
  tab = open_tab("/")
  tab.set_reduced_motion(true)
  tab.set_frame_rate(10)
  tab.resize(390, 800)
  for control in [
    "First scale",
    "Add F4: pull",
    "2",
    "Rest",
    "Remove the last note",
    "Soft",
    "Beats a minute",
  ] {
    tab.hover(control)
    before = tab.bounding_box(control)
    tab.tap(control)
    wait(200ms)
    expect tab.bounding_box(control).overlaps(before)
    expect hold(tab, "d left", time: 200ms) == "C4"
  }
}

test "the piano stays put on a phone as a missing note's message comes and goes" {
  set_time_limit(120s)
  tab = open_in_chromium()
  tab.resize(390, 844)
  tab.click("My own tune")
  tab.hover("Rest")
  before = piano_places(tab)
  for (control, message) in [
    ("Add C4: push or pull", ""),
    ("Add C♯4: not on this box", "Not on this box: C♯4."),
    ("Remove the last note", ""),
  ] {
    tab.tap(control)
    wait(100ms)
    expect text_of(tab, ".troubles p") == message
    expect piano_places(tab) == before
  }
}

const every_trouble =
  "C# Eb G# Bb C#5 Eb5 G#5 Bb5 C#3 Eb3 G#3 Bb3 C#6 Eb6 G#6 Bb6 F+G G+A A+E3 F5+G5 C:40 D:40 C+E:40"

// A browser may hide a jump by scrolling, but only from some places. So this measures from the top
// of the page, and the page mustn't change its length either.
test "nothing that the page says about a tune moves the piano, at any width" {
  set_time_limit(120s)
  tab = open_in_chromium()
  tab.set_frame_rate(4)
  tab.resize(each(360, 390, 599, 600, 800, 1100, 1260), 700)
  before = layout(tab)
  for (notes, button) in [
    ("", ""),
    ("C", ""),
    ("C D", "Keep this fingering"),
    ("C C#", "Restore the original"),
    ("C D E F G ".repeat(60), ""),
    ("H", ""),
    ("(F+A:8 F+A:8) (C D)", "Keep this fingering"),
    (every_trouble, ""),
    ("G@push=Y F#@push=T", "Remove the pins that don't fit"),
    ("{every_trouble} F@push", "Remove all pins"),
    ("P:AB\nK:C\n!segno!^G!coda!G!D.C.!!8va(!", "Convert it"),
  ] {
    tab.type("Notes", "")
    tab.paste("Notes", notes)
    expect layout(tab) == before

    // The message is in the space between the notes and the piano, and so is what it offers.
    if tab.is_visible(css(".troubles")) {
      for box in tab.bounding_boxes(css(".troubles, .troubles button")) {
        expect tab.bounding_box("Notes").y < box.y
          and box.y + box.height < tab.bounding_box(css("#notation")).y
      }
    }

    if button != "" { tab.click(button) }
    expect layout(tab) == before
  }
}

test "on a small phone, the reasons can be read beside Undo and every offer" {
  set_time_limit(120s)
  tab = open_own_tune("G A", box: "G/C", tempo: 60)
  tab.set_reduced_motion(true)
  tab.resize(360, 700)
  tab.click("Inner")
  before = layout(tab)
  tab.click("Keep this fingering")
  tab.click("D/G")
  expect tab.is_visible("Undo") and tab.count(css(".offers button")) == 3
  expect layout(tab) == before and tab.bounding_box(css(".reasons")).height > 20.0
  offers = tab.bounding_box(css(".offers"))
  expect offers.y + offers.height < tab.bounding_box(css("#notation")).y
}
