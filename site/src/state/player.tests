import test_tabs { BrowserTab, css, open_tab, wait }
import ../helpers {
  NoAudio, fingering, follow_the_light, hold, keys_down, lit_keys, open_own_tune, percent_open,
  select_note, steps, text_of,
}
import ./speaker { Audio }

with test_tabs, Audio = NoAudio {}

test "practice lights each move as it's reached, and waits for the right one" {
  set_time_limit(120s)
  tab = open_own_tune("C+E+G:2 E:5 F", box: "One-row C", tempo: 60)
  tab.click("Practice")
  expect percent_open(tab) == 100
  expect text_of(tab, "#advice") == "Hold D F G and push ← for C4 + E4 + G4"
  _ = hold(tab, "d f g left", time: 2100ms)
  expect lit_keys(tab) == "Space / →"
  expect text_of(tab, "#advice") == "Breathe: hold Space and pull → to the mark at 100%"
  expect tab.attribute(css(".mark"), "d") == "M 706 4 l -7 13 h 14 z"
  _ = hold(tab, "space right", time: 1100ms)
  expect lit_keys(tab) == "F / ←"
  _ = hold(tab, "f left", time: 1025ms)
  expect tab.attribute(css(".progress"), "style") == "width: 20%;"
  _ = hold(tab, "f left", time: 1s)
  expect lit_keys(tab) == "F / →"
  _ = hold(tab, "g right", time: 500ms)
  expect text_of(tab, "[aria-current=true]") == "Pull F F4"
  _ = hold(tab, "f right", time: 1100ms)
  expect text_of(tab, "#advice") == "That's the whole tune. Well played!"
}

test "a learner who wastes air is given a breath that wasn't in the plan" {
  tab = open_own_tune("C D", box: "One-row C", tempo: 60)
  tab.click("Practice")
  _ = hold(tab, "g left", time: 2500ms)
  expect text_of(tab, ".step") == "Air → Space to 50% / Push D C4 / Pull D D4"
  expect text_of(tab, "#summary") == "2 notes · 1 reversal · 1 breath · medium"
}

test "any move can be practiced from, Practice starts over, and Escape stops" {
  tab = open_own_tune("C D E", box: "One-row C", tempo: 60)
  select_note(tab, 1)
  tab.click("Practice from here")
  expect not tab.is_visible("Practice from here")
  expect (text_of(tab, "#advice"), percent_open(tab)) == ("Hold D and pull → for D4", 33)
  _ = hold(tab, "d right", time: 1100ms)
  expect text_of(tab, "#advice") == "Hold F and push ← for E4"
  tab.click("Practice")
  expect text_of(tab, "#advice") == "Hold D and push ← for C4"
  tab.press("escape")
  expect tab.count(css(".lit")) == 0
}

test "changing the tune ends a practice" {
  tab = open_own_tune("C D E", box: "One-row C", tempo: 60)
  select_note(tab, 2)
  tab.click("Practice from here")
  tab.type("Notes", "G")
  wait(50ms)
  expect tab.count(css(".lit")) == 0 and text_of(tab, ".step") == "Push G G4"
}

test "someone who gets no sound is told why" {
  (keys, advice) = each(
    ("d", "Still bellows"),
    ("left", "The bellows are airtight"),
    ("space left", "Out of air! Pull"),
    ("space right", "Out of travel! Push"),
  )

  tab = open_tab("/")
  keys_down(tab, keys)
  wait(1s)
  expect text_of(tab, "#advice").starts_with(advice)
}

test "a repeated note that's still sounding has to be let go, and the advice says so" {
  tab = open_own_tune("C C D", box: "G/C", tempo: 120)
  tab.click("Practice")
  keys_down(tab, "d left")
  wait(800ms)
  expect text_of(tab, "#move-1 [aria-current=true]") == "Push D C4"
  expect text_of(tab, "#advice") == "Let go of D and play it again, with D and push ←"
  tab.key_up("d")
  expect text_of(tab, "#advice") == "Hold D and push ← for C4"
  wait(50ms)
  keys_down(tab, "d")
  wait(600ms)
  expect text_of(tab, "#advice") == "Hold D and pull → for D4"
}

test "holding on before a different note brings the usual advice" {
  tab = open_own_tune("C E", box: "G/C", tempo: 120)
  tab.click("Practice")
  keys_down(tab, "d left")
  wait(800ms)
  expect text_of(tab, "#advice") == "Hold F and push ← for E4"
}

test "the keys to let go of are those that are down, even if others are lit" {
  tab = open_own_tune("C C D", box: "G/C", tempo: 120)
  tab.click("Practice")
  keys_down(tab, "r right")
  wait(600ms)
  expect text_of(tab, "#advice") == "Let go of R and play it again, with D and push ←"
}

test "a breath before a repeated note keeps its own advice" {
  tab = open_own_tune("C:4 C:4", box: "One-row C", tempo: 60)
  tab.click("Practice")
  keys_down(tab, "d left")
  wait(4200ms)
  expect text_of(tab, "#sounding") == "C4"
  expect text_of(tab, "#advice").starts_with("Breathe: hold Space and pull →")
}

// The last two are one chord.
table Entry | text: Str {
  short_c   | "C:1/2"
  long_c    | "C:7"
  after_gap | "- C:1/2"
  d         | "D:1/2"
  bass      | "F2:1/2"
  chord     | "C+E:1/2"
  inverted  | "E+C:1/2"
}

// How many notes are over, and how much of the lit one.
fn progress(tab: BrowserTab) -> (Int, Text?) {
  bar = css(".progress")
  (tab.count(css(".played")), if tab.count(bar) > 0 { tab.attribute(bar, "style") } else { none })
}

// She keeps a key down for as long as the advice names it, and lifts it only when she's told to.
test "whenever the advice is to hold a note, holding it counts" {
  set_time_limit(120s)
  first = each(Entry.all)
  notes = Entry.all.map(next => "{first.text} {next.text}").join(" ")
  tab = open_own_tune("", box: "G/C", tempo: 120)
  tab.paste("Notes", notes)
  tab.click("Practice")
  tab.set_frame_rate(10)
  var down = List<Text>()
  for _ in 0..500 {
    advice = text_of(tab, "#advice")
    if advice == "That's the whole tune. Well played!" { return }
    named = tab.texts(css("#advice b"))
    keys: List<Text> = named[0].lower_ascii().words().list().map(key => "{key}")
    arrow = if advice.contains("←") { "left" } else { "right" }
    must_let_go = advice.starts_with("Let go")
    if must_let_go { expect keys.sorted() == down[1..].sorted() }

    wanted: List<Text> = if must_let_go { [down[0]] } else { ["{arrow}"] + keys }
    for key in down.filter(key => not wanted.has(key)) { tab.key_up(key) }
    for key in wanted.filter(key => not down.has(key)) { tab.key_down(key) }
    down = wanted
    before = progress(tab)
    wait(100ms)
    if advice.starts_with("Hold") { expect progress(tab) != before }
  }

  panic("she never got to the end")
}

test "a pin outlasts every new plan in a practice, but its note counts on any button" {
  set_time_limit(120s)
  tab = open_own_tune("F F F C:3@pull", box: "G/C", tempo: 60)
  tab.set_frame_rate(20)
  tab.click("Practice")
  always(
    () => fingering(tab) == "Pull F / Pull F / Pull F / Pull R",
    () => {
      _ = hold(tab, "space right", time: 1100ms)
      expect percent_open(tab) == 100
      for _ in 0..3 {
        while lit_keys(tab) == "Space / ←" { _ = follow_the_light(tab) }
        expect text_of(tab, "#advice") == "Hold F and pull → for F4"
        _ = hold(tab, "f right", time: 1s)
      }

      while lit_keys(tab) == "Space / ←" { _ = follow_the_light(tab) }
      expect text_of(tab, "#advice") == "Hold R and pull → for C4" and percent_open(tab) <= 50
      _ = hold(tab, "d left", time: 3s)
    },
  )

  expect text_of(tab, "#advice") == "That's the whole tune. Well played!"
  expect tab.value("Notes") == "F F F C:3@pull"
}

test "in Practice the valve is lit just once, before the slur" {
  set_time_limit(120s)
  tab = open_own_tune("F:3 ( F - F:3 )", box: "G/C", tempo: 60)
  tab.set_frame_rate(20)
  tab.click("Practice")
  for lit in ["F / →", "Space / ←", "F / →", "F / →"] { expect follow_the_light(tab) == lit }
  expect text_of(tab, "#advice") == "That's the whole tune. Well played!"
}

fn follow_to_the_end(tab: BrowserTab) {
  while tab.count(css(".lit")) > 0 { _ = follow_the_light(tab) }
  expect text_of(tab, "#advice") == "That's the whole tune. Well played!"
}

test "a breath that she has taken stays on the chart, and in the summary" {
  set_time_limit(120s)
  (notes, count, chart) = each(
    ("F:2 F:2 | F F:2", 4, "Pull Pull Air ← Pull Pull"),
    ("F:3 F - F:3", 3, "Pull Pull Air ← Pull"),
  )

  summary = "{count} notes · 0 reversals · 1 breath · medium"
  tab = open_own_tune(notes, box: "G/C", tempo: 60)
  tab.set_frame_rate(20)
  tab.click("Practice")
  for _ in 0..count { _ = follow_the_light(tab) }
  expect text_of(tab, "#move-{count - 1} [aria-current=true]") == "Pull F F4"
  expect (steps(tab), text_of(tab, "#summary")) == (chart, summary)
  follow_to_the_end(tab)
  expect (steps(tab), text_of(tab, "#summary")) == (chart, summary)
}

test "a slur that she has breathed in stays dashed" {
  set_time_limit(120s)
  tab = open_own_tune("(F:4 F:4)", box: "G/C", tempo: 60)
  tab.set_frame_rate(20)
  tab.click("Practice")
  follow_to_the_end(tab)
  expect steps(tab) == "Pull Air ← Pull" and tab.count(css(".slur.broken")) == 1
  expect text_of(tab, "#summary") == "2 notes · 0 reversals · 1 breath · medium"
}

test "a breath that wasn't in the plan stays too, until Stop" {
  set_time_limit(120s)
  tab = open_own_tune("(F:2 F:2)", box: "G/C", tempo: 60)
  tab.set_frame_rate(20)
  tab.click("Practice")
  _ = hold(tab, "g right", time: 2500ms)
  follow_to_the_end(tab)
  expect steps(tab) == "Air ← Pull Pull" and tab.count(css(".slur:not(.broken)")) == 1
  expect text_of(tab, "#summary") == "2 notes · 0 reversals · 1 breath · medium"
  tab.click("Stop")
  expect text_of(tab, "#summary") == "2 notes · 0 reversals · 0 breaths · medium"
}

test "three breaths in a row get a late learner to her slur, and are shown as one" {
  set_time_limit(120s)
  tab = open_own_tune("F:5 (C:2 C:5)", box: "G/C", tempo: 60)
  tab.set_frame_rate(20)
  tab.click("Practice")
  for lit in ["F / →", "Space / ←", "Space / →", "Space / ←", "R / →"] {
    expect follow_the_light(tab, lateness: 300ms) == lit
  }

  expect steps(tab).starts_with("Pull Air ← Pull")
  follow_to_the_end(tab)
}

test "a fourth breath lights for a note that goes one way, and has no room after the third" {
  set_time_limit(120s)
  tab = open_own_tune("F:5 (G:2 F:5)", box: "G/C", tempo: 60)
  tab.set_frame_rate(20)
  tab.click("Practice")
  (air_out, air_in) = ("Space / ←", "Space / →")
  for lit in ["F / →", air_out, air_in, air_out, air_in, "G / ←", air_out, "F / →"] {
    expect follow_the_light(tab, lateness: 300ms) == lit
  }

  expect text_of(tab, "#advice") == "That's the whole tune. Well played!"
  expect text_of(tab, "#summary") == "3 notes · 2 reversals · 2 breaths · medium"
  expect tab.count(css(".slur.broken")) == 1
}

test "practicing from the last note lights its breath, and keeps the planned one before it" {
  set_time_limit(120s)
  tab = open_own_tune("F:4 F:4 F:4", box: "G/C", tempo: 60)
  tab.set_frame_rate(20)
  select_note(tab, 2)
  tab.click("Practice from here")
  expect text_of(tab, "#advice") == "Breathe: hold Space and push ← to the mark at 15%"
  follow_to_the_end(tab)
  expect steps(tab) == "Pull Air ← Pull Air ← Pull"
  expect text_of(tab, "#summary") == "3 notes · 0 reversals · 2 breaths · medium"
}
