import test_tabs { BoundingBox, BrowserTab, css, open_tab, wait }
import ../helpers { NoAudio, fingering, hold, open_own_tune, percent_open, text_of }
import ../state/speaker { Audio }

with test_tabs, Audio = NoAudio {}

test "unavailable notes are named, and depend on the box" {
  tab = open_tab("/")
  tab.type("Notes", "C Eb F G#")
  expect text_of(tab, ".troubles p") == "Not on this box: E♭4, G♯4."
  tab.click("D/G")
  expect text_of(tab, ".troubles p") == "Not on this box: C4, E♭4, F4, G♯4."
  tab.click("B/C")
  expect text_of(tab, ".troubles p") == ""
}

test "a misprint is quoted" {
  tab = open_tab("/")
  tab.type("Notes", "C H")
  expect text_of(tab, ".troubles p") == "“H” isn't a note. Try C, F#4 or Bb5, or C+E+G for a chord."
}

test "a malformed pin is quoted, and so is one on a rest" {
  (word, advice) = each(
    ("C@up", "needs a pin such as @push or @pull, or @push=DF with one key for each note."),
    ("C+E@push=D", "needs a pin such as @push or @pull, or @push=DF with one key for each note."),
    ("-@push", "is a rest, which can't have a pin."),
  )

  tab = open_own_tune("G {word}", box: "G/C", tempo: 60)
  expect text_of(tab, ".troubles p") == "“{word}” {advice}"
}

test "another box or key is offered if the pins would fit it, and leaves them as they are" {
  tab = open_own_tune("G@push=G A@pull=G", box: "G/C", tempo: 60)
  expect fingering(tab) == "Push G / Pull G"
  tab.click("D/G")
  expect (fingering(tab), tab.value("Notes")) == ("", "G@push=G A@pull=G")
  expect text_of(tab, ".offers button")
    == "Remove the pins that don't fit / Use the G/C box / Move it up 7 semitones"
  tab.click("Move it up 7 semitones")
  expect (fingering(tab), tab.value("Notes")) == ("Push G / Pull G", "D5@push=G E5@pull=G")
}

test "the pins that don't fit are named, and can be removed by themselves" {
  tab = open_own_tune("C F@push G@push=D A@pull=U", box: "G/C", tempo: 60)
  expect fingering(tab) == ""
  expect text_of(tab, ".troubles p") == "Can't be played as pinned: F4@push, G4@push=D."
  tab.click("Remove the pins that don't fit")
  expect tab.value("Notes") == "C F G A@pull=U" and fingering(tab).ends_with("/ Pull U")
  tab.click("Undo")
  expect tab.value("Notes") == "C F@push G@push=D A@pull=U"
}

test "a pin on a missing note, or on one that's too long, isn't one that doesn't fit" {
  tab = open_own_tune("C#@push f@PUSH  c:7@PULL", box: "G/C", tempo: 60)
  tab.click("Remove the pins that don't fit")
  expect tab.value("Notes") == "C#@push f  c:7@PULL"
  expect not tab.is_visible("Remove the pins that don't fit")
}

test "all the pins can be removed, with or without a fingering" {
  (typed, bare) = each(
    ("c@pull  D:2@push=t|E", "c  D:2|E"),
    ("F@push C#@pull", "F C#"),
    ("C@up H@push -@pull", "C H -"),
  )
  tab = open_own_tune(typed, box: "G/C", tempo: 60)
  tab.click("Remove all pins")
  expect tab.value("Notes") == bare and tab.is_disabled("Remove all pins")
  tab.click("Undo")
  expect tab.value("Notes") == typed
}

test "the help shows a pin's form" {
  expect text_of(open_tab("/"), "#notation div") == "A@pull pins a direction G:2@push=Y and keys"
}

test "the help shows a slur's form" {
  expect text_of(open_tab("/"), "#notation").contains("(C D E) a slur, with no breath in it")
}

test "a misprinted slur says what's wrong, and has no fingering" {
  (notes, message) = each(
    ("(C D", "A slur on line 1 is never closed. Put a “)” after its last note."),
    ("C D)", "A “)” on line 1 closes nothing. A slur begins with a “(”."),
    ("(C (D) E)", "A slur on line 1 is inside another. Close the first one before it."),
    ("C () D", "A slur on line 1 has no note. It needs at least one."),
    ("C (-) D", "A slur on line 1 has no note. It needs at least one."),
  )

  tab = open_own_tune(notes, box: "G/C", tempo: 60)
  expect (text_of(tab, ".troubles p"), fingering(tab)) == (message, "")
}

test "a change of key keeps the slurs on the same notes" {
  tab = open_own_tune("(G A B) C5 (D5 | E5 F#5)", box: "One-row C", tempo: 60)
  expect text_of(tab, ".troubles p") == "Not on this box: F♯5."
  tab.click("Move it up 5 semitones")
  expect tab.value("Notes") == "(C5 D5 E5) F5 (G5 | A5 B5)"
}

test "ABC's own slurs are left out" {
  tab = open_own_tune("", box: "G/C", tempo: 60)
  tab.paste("Notes", "X:1\nL:1/4\nK:C\n(CD) EF|")
  tab.click("Convert it")
  expect tab.value("Notes") == "C4 D4 E4 F4"
}

test "an @ in ABC isn't a pin" {
  tab = open_own_tune(abc_in_g("GA|", header: "Z:me@home\n"), box: "G/C", tempo: 100)
  expect tab.is_disabled("Remove all pins")
}

test "what's typed outlasts opening another tune, and a reload" {
  tab = open_tab("/")
  tab.click("My own tune")
  tab.type("Notes", "C D E")
  tab.type("Beats a minute", "72")
  tab.click("First scale")
  expect text_of(tab, "#tempo") == "Tempo 80"
  tab.reload()
  tab.click("My own tune")
  expect (tab.value("Notes"), text_of(tab, "#tempo")) == ("C D E", "Tempo 72")
}

test "typing doesn't play, until Escape gives the keys back" {
  tab = open_tab("/")
  tab.focus("Notes")
  expect hold(tab, "d left") == "–"
  tab.press("escape")
  expect hold(tab, "d left") == "C4"
}

test "the arrow keys play at the chosen loudness" {
  tab = open_tab("/")
  tab.click("Loud")
  _ = hold(tab, "d right", time: 1s)
  expect percent_open(tab) == 75
}

test "a missing note comes with a box that has it" {
  tab = open_tab("/")
  tab.click("Greensleeves")
  expect text_of(tab, ".troubles p") == "Not on this box: G♯4."
  tab.click("Use the B/C box")
  expect text_of(tab, "#summary").starts_with("37 notes")
}

test "moving a tune to another key can be undone, until something else is typed" {
  tab = open_tab("/")
  tab.type("Notes", "C# F G#:2")
  tab.click("Move it up 1 semitone")
  expect tab.value("Notes") == "D4 F#4 A4:2"
  tab.click("Undo")
  expect tab.value("Notes") == "C# F G#:2"
  tab.click("Move it up 1 semitone")
  tab.type("Notes", "C")
  expect not tab.is_visible("Undo")
}

test "a song's own notes can be restored" {
  tab = open_tab("/")
  tab.click("First scale")
  tab.type("Notes", "G")
  tab.click("Restore the original")
  expect tab.value("Notes") == "C D E F | G A B C5\nB A G F | E D C:2"
}

test "Undo outlasts a new tempo and a minute's listening, but not another note" {
  set_time_limit(120s)
  tab = open_tab("/")
  tab.set_frame_rate(4)
  original = tab.value("Notes")
  tab.paste("Notes", " C D E")
  tab.click("Restore the original")
  expect tab.value("Notes") == original
  tab.type("Beats a minute", "140")
  tab.click("Listen")
  wait(1m)
  expect tab.is_visible("Undo")
  tab.click("Undo")
  expect tab.value("Notes") == "{original} C D E" and not tab.is_visible("Undo")
  tab.click("Restore the original")
  tab.press_in("Notes", "g")
  expect not tab.is_visible("Undo")
}

test "the piano enters a tune, and says which way each note is played" {
  tab = open_tab("/")
  tab.click("My own tune")
  tab.click("Add C4: push or pull")
  tab.click("1½")
  tab.click("Add F4: pull")
  tab.click("Rest")
  tab.click("Add G♯5: not on this box")
  expect tab.value("Notes") == "C4 F4:3/2 -:3/2 G#5:3/2"
  tab.click("Remove the last note")
  expect tab.value("Notes") == "C4 F4:3/2 -:3/2"
}

test "a jig in ABC is converted, and then planned" {
  tab = open_tab("/")
  tab.click("My own tune")
  tab.paste("Notes", "T:The Kesh\nM:6/8\nK:Gmaj\n|:G3 GAB:|")
  tab.click("Convert it")
  expect tab.value("Notes") == "G4:3/2 G4:1/2 A4:1/2 B4:1/2 | G4:3/2 G4:1/2 A4:1/2 B4:1/2"
  expect text_of(tab, "#summary").starts_with("8 notes")
}

test "ABC whose endings are unclear says how to mend them" {
  tab = open_tab("/")
  tab.type("Notes", "K:C\n|:C|1D:|2E:|")
  expect text_of(tab, ".troubles p")
    == "This ABC's endings are unclear. End each first ending with “:|”, and each second with “||”."
  expect not tab.is_visible("Convert it")
  tab.type("Notes", "K:C\n|:C|1D:|2E||")
  expect tab.is_visible("Convert it")
}

fn abc_in_g(music: Str, header: Str = "") -> Text { "X:1\nL:1/4\n{header}K:G\n{music}" }

test "words or a second tune after a blank line are refused, and quoted" {
  (rest, quoted) = each(("Added a bad edge", "Added a bad edge"), ("T:Second\nK:D\nFc|", "Fc|"))
  tab = open_own_tune(abc_in_g("GA|\n\n{rest}"), box: "G/C", tempo: 100)
  expect text_of(tab, ".troubles p")
    == "A blank line ends a tune, but this ABC goes on with “{quoted}”. Remove that, or the blank line if the tune isn't over."
  expect not tab.is_visible("Convert it")
}

test "a blank line is fine before the notes, and so are comments and fields after one" {
  tab = open_own_tune(abc_in_g("\nGA|\n\n% from Sligo\nW:some words"), box: "G/C", tempo: 100)
  tab.click("Convert it")
  expect tab.value("Notes") == "G4 A4"
}

// What the page names beside "Convert it".
fn left_out(tab: BrowserTab) -> Text? {
  expect tab.is_visible("Convert it")
  warning = try tab.texts(css(".troubles p")).get(1)
  names = warning.strip_prefix("Converting leaves out ")
    ?.strip_suffix(", so the notes will need editing.")
  names else warning
}

test "a D.C. is named before it's left out, but guitar chords and ornaments aren't" {
  (music, expected) = each(
    ("GA!fine!|Bc!D.C.!|]", some("D.C.")),
    (`GA"Fine"|Bc"D.C."|]`, some("D.C.")),
    (`"D"GA|"C"!trill!Bc|`, none),
  )

  tab = open_own_tune(abc_in_g(music), box: "G/C", tempo: 100)
  expect left_out(tab) == expected
  tab.click("Convert it")
  expect tab.value("Notes") == "G4 A4 | B4 C5" and text_of(tab, ".troubles p") == ""
}

test "several kinds are named in one sentence" {
  tab = open_own_tune(
    abc_in_g("!segno!GA!coda!|Bc!D.S.!|", header: "P:AAB\n"),
    box: "G/C",
    tempo: 100,
  )
  expect left_out(tab) == "D.S., a coda and an order of parts"
}

test "an order of parts is named, but their labels aren't" {
  (header, expected) = each(("", none), ("P:ABA\n", some("an order of parts")))
  tab = open_own_tune(abc_in_g("P:A\nG|\nP:B\nB|", header: header), box: "G/C", tempo: 100)
  expect left_out(tab) == expected
}

test "an octave shift is named, in the music or in the voice" {
  (header, music) = each(("", "GA|!8va(!Bc!8va)!|"), ("V:1 octave=-1\n", "GA|"))
  tab = open_own_tune(abc_in_g(music, header: header), box: "G/C", tempo: 100)
  expect left_out(tab) == "an octave shift"
}

test "setting the tempo on a phone leaves the slider in sight" {
  set_time_limit(120s)
  tab = open_tab("/")
  tab.set_reduced_motion(true)
  tab.resize(390, 800)
  tab.tap("Beats a minute")
  wait(1s)
  expect 0.0 < tab.bounding_box("Beats a minute").y < 800.0
}

test "on a phone, each of the editor's controls stays where it's tapped, and leaves the keys working" {
  set_time_limit(120s)
  tab = open_tab("/")
  tab.set_reduced_motion(true)
  tab.set_frame_rate(10)
  tab.resize(390, 800)
  for control in [
    "First scale",
    "Add F4: pull",
    "2",
    "Rest",
    "Remove the last note",
    "Soft",
    "Beats a minute",
  ] {
    tab.hover(control)
    before = tab.bounding_box(control)
    tab.tap(control)
    wait(200ms)
    expect tab.bounding_box(control).overlaps(before)
    expect hold(tab, "d left", time: 200ms) == "C4"
  }
}

// Only a real browser's fields have undo, and the simulated one hands over any test with this step.
fn open_in_chromium() -> BrowserTab {
  tab = open_tab("/")
  tab.set_reduced_motion(true)
  tab
}

test "undo and redo in one tune don't bring in what was typed in another" {
  set_time_limit(120s)
  tab = open_in_chromium()
  tab.click("My own tune")
  tab.press_in("Notes", "g")
  tab.click("First scale")
  tab.press_in("Notes", "ctrl+z")
  tab.press("ctrl+shift+z")
  expect tab.value("Notes") == "C D E F | G A B C5\nB A G F | E D C:2"
}

test "undo and then redo leave the notes alone, however the page last changed them" {
  set_time_limit(120s)
  tab = open_in_chromium()
  tab.set_frame_rate(10)
  for (song, start, change) in [
    ("My own tune", "K:C\nG", "Convert it"),
    ("First scale", "C# ", "Move it up 1 semitone"),
    ("Silent Night", "C ", "Restore the original"),
    ("Drunken Sailor", "C ", "Add F4: pull"),
    ("Greensleeves", "C D ", "Remove the last note"),
  ] {
    tab.click(song)
    tab.type("Notes", start)
    tab.press_in("Notes", "f")
    tab.click(change)
    changed = tab.value("Notes")
    tab.press_in("Notes", "ctrl+z")
    tab.press("ctrl+shift+z")
    expect tab.value("Notes") == changed
  }
}

test "the browser's undo takes back what was just typed" {
  set_time_limit(120s)
  tab = open_in_chromium()
  tab.click("My own tune")
  tab.click("Add F4: pull")
  tab.press_in("Notes", "g")
  expect tab.value("Notes") != "F4"
  tab.press("ctrl+z")
  expect tab.value("Notes") == "F4"
}

// The spacing is odd, so that nothing but the very same text will do.
table Rewrite | button: Str                      | typed: Str {
  restoring   | "Restore the original"           | " C  D\n\nE "
  converting  | "Convert it"                     | "K:G\nG^G % mine\n"
  transposing | "Move it up 1 semitone"          | "C#  F G#:2\n"
  unpinning   | "Remove all pins"                | "c@PULL  D@push=t\n"
  fitting     | "Remove the pins that don't fit" | "c@PUSH  F@push\n"
  keeping     | "Keep this fingering"            | "f  d@PULL\n"
}

fn open_rewritten(rewrite: Rewrite) -> BrowserTab {
  tab = open_tab("/")
  tab.set_frame_rate(1)
  tab.click("First scale")
  tab.type("Notes", "")
  tab.paste("Notes", rewrite.typed)
  tab.click(rewrite.button)
  expect tab.value("Notes") != rewrite.typed and tab.is_visible("Undo")
  tab
}

test "Undo gives back just what was replaced, after anything that leaves the notes alone" {
  set_time_limit(120s)
  rewrite = each(Rewrite.all)
  tab = open_rewritten(rewrite)
  for button in ["B/C", "Soft", "Listen", "Stop", "Practice", "First scale"] { tab.click(button) }
  _ = hold(tab, "d left")
  tab.type("Beats a minute", "70")
  open_tab("/").type("Beats a minute", "90")
  wait(2m)
  tab.click("Undo")
  expect (tab.value("Notes"), text_of(tab, "#tempo")) == (rewrite.typed, "Tempo 90")
  expect not tab.is_visible("Undo")
}

type Sequel = typing | piano | deleting | taking_back | other_tune | reloading | typing_elsewhere

test "Undo is gone after any edit, another tune or a reload" {
  set_time_limit(120s)
  tab = open_rewritten(each(Rewrite.all))
  match each(Sequel.all) {
    :typing => tab.press_in("Notes", "g")
    :piano => tab.click("Add F4: pull")
    :deleting => tab.click("Remove the last note")
    :taking_back => for button in ["Rest", "Remove the last note"] { tab.click(button) }
    :other_tune => for button in ["My own tune", "First scale"] { tab.click(button) }
    :reloading => tab.reload()
    :typing_elsewhere => open_tab("/").press_in("Notes", "g")
  }

  wait(100ms)
  expect not tab.is_visible("Undo")
}

test "Undo takes back the latest replacement only" {
  tab = open_rewritten(:transposing)
  tab.click("Restore the original")
  tab.click("Undo")
  expect tab.value("Notes") == "D4 F#4 A4:2" and not tab.is_visible("Undo")
}

// A tab that the browser has frozen misses what another one saves.
fn edit_unheard(tab: BrowserTab, from: Str, to: Str) {
  book = tab.stored(:local, "tunes") else panic("the tunes have been saved")
  expect book.contains(from)
  tab.store(:local, "tunes", book.replace(from, to), is_heard: false)
}

test "Undo doesn't overwrite an edit that this tab never heard of" {
  tab = open_rewritten(:transposing)
  edit_unheard(tab, "D4 F#4", "D4 G4")
  tab.click("Undo")
  expect tab.value("Notes") == "D4 G4 A4:2"
}

test "Undo gives back a replaced edit that this tab never heard of" {
  tab = open_tab("/")
  tab.type("Notes", "G A")
  edit_unheard(tab, "G A", "G A B")
  tab.click("Restore the original")
  tab.click("Undo")
  expect tab.value("Notes") == "G A B"
}

test "a change of pins doesn't overwrite an edit that this tab never heard of" {
  tab = open_own_tune("G@push A", box: "G/C", tempo: 60)
  edit_unheard(tab, "G@push A", "G@push A B")
  tab.click("Remove all pins")
  expect tab.value("Notes") == "G@push A B" and not tab.is_visible("Undo")
  tab.click("Remove all pins")
  expect tab.value("Notes") == "G A B"
}

test "Undo works when nothing more can be saved" {
  tab = open_tab("/")
  tab.set_storage_full(true)
  tab.type("Notes", "G A")
  tab.click("Restore the original")
  tab.click("Undo")
  expect tab.value("Notes") == "G A"
}

test "Undo and its notice cover no control, on a phone or a laptop" {
  set_time_limit(120s)
  tab = open_rewritten(:converting)
  for (width, height) in [(390, 844), (1280, 800)] {
    tab.resize(width, height)
    tab.hover("Beats a minute")
    offer = tab.bounding_box(css(":has(> button)", showing: "Converted, with"))
    expect tab.bounding_boxes(css("button, input, textarea")).count(it => it.overlaps(offer)) == 1
  }
}

fn piano_places(tab: BrowserTab) -> List<BoundingBox> {
  tab.bounding_boxes(css(".piano .keys, .tools button"))
}

test "the piano stays put on a phone as a missing note's message comes and goes" {
  set_time_limit(120s)
  tab = open_in_chromium()
  tab.resize(390, 844)
  tab.click("My own tune")
  tab.hover("Rest")
  before = piano_places(tab)
  for (control, message) in [
    ("Add C4: push or pull", ""),
    ("Add C♯4: not on this box", "Not on this box: C♯4."),
    ("Remove the last note", ""),
  ] {
    tab.tap(control)
    wait(100ms)
    expect text_of(tab, ".troubles p") == message
    expect piano_places(tab) == before
  }
}

const every_trouble =
  "C# Eb G# Bb C#5 Eb5 G#5 Bb5 C#3 Eb3 G#3 Bb3 C#6 Eb6 G#6 Bb6 F+G G+A A+E3 F5+G5 C:40 D:40 C+E:40"

// A browser may hide a jump by scrolling, but only from some places. So this measures from the top
// of the page, and the page mustn't change its length either.
test "nothing that the page says about a tune moves the piano, at any width" {
  set_time_limit(120s)
  tab = open_in_chromium()
  tab.set_frame_rate(4)
  tab.resize(each(360, 390, 599, 600, 800, 1100, 1260), 700)
  before = layout(tab)
  for (notes, button) in [
    ("", ""),
    ("C", ""),
    ("C D", "Keep this fingering"),
    ("C C#", "Restore the original"),
    ("C D E F G ".repeat(60), ""),
    ("H", ""),
    ("(F+A:8 F+A:8) (C D)", "Keep this fingering"),
    (every_trouble, ""),
    ("G@push=Y F#@push=T", "Remove the pins that don't fit"),
    ("{every_trouble} F@push", "Remove all pins"),
    ("P:AB\nK:C\n!segno!^G!coda!G!D.C.!!8va(!", "Convert it"),
  ] {
    tab.type("Notes", "")
    tab.paste("Notes", notes)
    expect layout(tab) == before

    // The message is in the space between the notes and the piano, and so is what it offers.
    if tab.is_visible(css(".troubles")) {
      for box in tab.bounding_boxes(css(".troubles, .troubles button")) {
        expect tab.bounding_box("Notes").y < box.y
          and box.y + box.height < tab.bounding_box(css("#notation")).y
      }
    }

    if button != "" { tab.click(button) }
    expect layout(tab) == before
  }
}

test "on a small phone, the reasons can be read beside Undo and every offer" {
  set_time_limit(120s)
  tab = open_own_tune("G A", box: "G/C", tempo: 60)
  tab.set_reduced_motion(true)
  tab.resize(360, 700)
  tab.click("Inner")
  before = layout(tab)
  tab.click("Keep this fingering")
  tab.click("D/G")
  expect tab.is_visible("Undo") and tab.count(css(".offers button")) == 3
  expect layout(tab) == before and tab.bounding_box(css(".reasons")).height > 20.0
  offers = tab.bounding_box(css(".offers"))
  expect offers.y + offers.height < tab.bounding_box(css("#notation")).y
}

fn layout(tab: BrowserTab) -> (F64, List<BoundingBox>) {
  page = tab.bounding_box(css("main"))
  (page.height, piano_places(tab).map(box => BoundingBox { ..box, y: box.y - page.y }))
}
