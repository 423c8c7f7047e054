import test_tabs { css }
import ../helpers { NoAudio, open_tune, text_of }
import ../state/speaker { Audio }

with test_tabs, Audio = NoAudio {}

test "the chart lists each move, and draws the bellows through it" {
  tab = open_tune("C:6 D:3 C+E:3")
  expect text_of(tab, ".step") == "Push D C4 / Pull D D4 / Air → Space to 100% / Push D F C4 E4"
  expect text_of(tab, "#summary") == "3 notes · 2 reversals · 1 breath · medium"
  expect tab.attribute(css("li:first-child polyline"), "points") == "0,0 100,100"
  expect tab.attribute(css(".step.pull polyline"), "points") == "0,100 100,50"
  expect tab.attribute(css(".step.valve polyline"), "points") == "0,50 100,0"
}

test "the plan follows the loudness and the tempo" {
  tab = open_tune("C:3 C:3 C:3")
  tab.click("Loud")
  expect text_of(tab, "#summary") == "3 notes · 0 reversals · 2 breaths · loud"
  tab.type("Beats a minute", "180")
  expect text_of(tab, "#summary") == "3 notes · 0 reversals · 0 breaths · loud"
}

test "there's no fingering for a tune that's unplayable or empty" {
  tab = open_tune("C C# D")
  expect text_of(tab, "#coach")
    == "The coach can't plan this tune yet. The reason is under its notes."
  tab.type("Notes", "- |")
  expect text_of(tab, "#coach")
    == "Enter a tune, and the coach will plan its pushes, pulls and breaths."
}
