import test_tabs { becomes_true, css, wait }
import ../helpers { NoAudio, fingering, lit_keys, open_own_tune, percent_open, sounding, text_of }
import ../state/speaker { Audio }

with test_tabs, Audio = NoAudio {}

test "the plan follows the loudness and the tempo" {
  tab = open_own_tune("C:3 C:3 C:3", box: "One-row C", tempo: 60)
  tab.click("Loud")
  expect text_of(tab, "#summary") == "3 notes · 0 reversals · 2 breaths · loud"
  tab.type("Beats a minute", "180")
  expect text_of(tab, "#summary") == "3 notes · 0 reversals · 0 breaths · loud"
}

test "there's no fingering for a tune that's unplayable or empty" {
  tab = open_own_tune("C C# D", box: "One-row C", tempo: 60)
  expect text_of(tab, "#plan")
    == "The coach can't plan this tune yet. The reason is under its notes."
  expect tab.is_disabled("Keep this fingering")
  tab.type("Notes", "- |")
  expect text_of(tab, "#plan")
    == "Enter a tune, and the coach will plan its pushes, pulls and breaths."
}

test "Listen plays the plan on the instrument, and lights each step" {
  tab = open_own_tune("C+E+G:2 C+E+G:2 D", box: "One-row C", tempo: 60)
  tab.click("Listen")
  wait(1s)
  expect (sounding(tab), percent_open(tab)) == ("C4 E4 G4", 50)
  expect lit_keys(tab) == "D / F / G / ←"
  wait(1250ms)
  expect (sounding(tab), lit_keys(tab)) == ("–", "Space / →")
  expect text_of(tab, "[aria-current=true]") == "Air → Space to 100%"
  wait(2500ms)
  expect (sounding(tab), text_of(tab, "[aria-current=true]")) == ("D4", "Pull D D4")
  wait(1s)
  expect (sounding(tab), percent_open(tab)) == ("–", 17)
  expect tab.is_disabled("Stop") and tab.count(css(".lit")) == 0
}

test "listening ends at Stop, or when the plan changes" {
  tab = open_own_tune("C:3", box: "One-row C", tempo: 60)
  tab.click("Listen")
  wait(100ms)
  expect sounding(tab) == "C4"
  tab.click(each("Stop", "Soft", "B/C", "First scale"))
  wait(100ms)
  expect sounding(tab) == "–" and tab.count(css(".lit")) == 0
}

test "pins hold at any tempo and loudness, and after a reload" {
  tab = open_own_tune("C@pull D@push E@PULL G:2@push=y C+E@push=DF", box: "G/C", tempo: 60)
  (tempo, loudness) = each(("60", "Medium"), ("40", "Loud"), ("200", "Soft"))
  tab.type("Beats a minute", tempo)
  tab.click(loudness)
  expect fingering(tab) == "Pull R / Push T / Pull T / Push Y / Push D F"
  tab.reload()
  expect fingering(tab) == "Pull R / Push T / Pull T / Push Y / Push D F"
}

test "Listen takes the breath that two pins call for" {
  tab = open_own_tune("C:4 C:4", box: "G/C", tempo: 60)
  expect text_of(tab, ".step") == "Push D C4 / Pull R C4"
  tab.type("Notes", "C:4@push C:4@push")
  expect fingering(tab) == "Push D / Push D"
  tab.click("Listen")
  wait(2s)
  expect (sounding(tab), lit_keys(tab)) == ("C4", "D / ←")
  wait(2150ms)
  expect (sounding(tab), lit_keys(tab)) == ("–", "Space / →")
  wait(2s)
  expect (sounding(tab), lit_keys(tab)) == ("C4", "D / ←")
}

test "a chosen row is used wherever it can be, and pinned keys outrank it" {
  tab = open_own_tune("G A B C5 F", box: "G/C", tempo: 60)
  tab.click("Outer")
  expect fingering(tab) == "Push Y / Pull U / Push U / Pull I / Pull F"
  tab.click("Inner")
  expect fingering(tab) == "Push G / Pull G / Pull H / Push H / Pull F"
  tab.type("Notes", "C@pull G@push=Y G@push")
  expect fingering(tab) == "Pull R / Push Y / Push G"
}

test "in Listen the bellows are still during a slur's rest" {
  tab = open_own_tune("F:3 ( F - F:3 )", box: "G/C", tempo: 60)
  tab.click("Listen")
  wait(3100ms)
  expect lit_keys(tab) == "Space / ←"
  expect becomes_true(1s, () => sounding(tab) == "F4")
  wait(1100ms)
  opening = percent_open(tab)
  for _ in 0..7 {
    expect (sounding(tab), percent_open(tab), tab.is_visible(css(".valve[aria-current=true]")))
      == ("–", opening, false)
    wait(100ms)
  }

  wait(400ms)
  expect sounding(tab) == "F4"
}
