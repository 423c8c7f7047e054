import test_tabs { css, open_tab, wait }
import ./helpers { NoAudio, hold, percent_open, sounding, text_of }
import ./state/speaker { Audio }

with test_tabs, Audio = NoAudio {}

test "a key gives one note on the push, another on the pull, and none by itself" {
  tab = open_tab("/")
  expect hold(tab, "d left") == "C4"
  expect hold(tab, "d right") == "D4"
  expect hold(tab, "d") == "–"
}

test "a chord uses the travel faster, and falls silent at its end" {
  tab = open_tab("/")
  _ = hold(tab, "d right", time: 600ms)
  expect percent_open(tab) == 60
  expect hold(tab, "d f g left", time: 600ms) == "C4 E4 G4"
  expect 29 <= percent_open(tab) <= 31
  expect hold(tab, "d f g left", time: 700ms) == "–"
  expect percent_open(tab) == 0
}

test "the bellows are airtight, until the valve lets them move in silence" {
  tab = open_tab("/")
  _ = hold(tab, "right", time: 1s)
  expect percent_open(tab) == 50
  expect hold(tab, "space right", time: 400ms) == "–"
  expect percent_open(tab) == 90
}

test "a click latches a button until it's clicked again" {
  tab = open_tab("/")
  tab.click("Key F: push E4, pull F4")
  expect hold(tab, "right") == "F4"
  tab.click("Key F: push E4, pull F4")
  expect hold(tab, "right") == "–"
}

test "another box has other notes, and is remembered" {
  tab = open_tab("/")
  tab.click("D/G")
  tab.reload()
  expect hold(tab, "d left") == "G4"
}

test "the browser's shortcuts don't play" { expect hold(open_tab("/"), "ctrl d left") == "–" }

test "leaving the tab ends the note, and lets go of the keys" {
  tab = open_tab("/")
  tab.key_down("d")
  tab.key_down("left")
  wait(100ms)
  expect sounding(tab) == "C4"
  tab.hide()
  expect sounding(tab) == "–"
  tab.show()
  wait(100ms)
  expect sounding(tab) == "–"
}

test "a browser that can't make sound is told so" {
  tab = open_tab("/")
  tab.press("d")
  expect tab.is_visible("There's no sound, which needs a recent browser and an https address.")
}

test "the page fits a phone, and a laptop shows the instrument and the chart together" {
  set_time_limit(120s)
  tab = open_tab("/")
  chart = tab.bounding_box(css("#moves"))
  expect chart.y + chart.height < 800.0
  for width in [360, 700, 1100] {
    tab.resize(width, 800)
    expect not tab.overflows_horizontally(css("html, #instrument, #editor"))
  }
}

test "clicking and typing at random breaks nothing" {
  set_time_limit(120s)
  open_tab("/").run_random_steps(40)
}

test "each button shows its push note, its key and its pull note" {
  tab = open_tab("/")
  expect tab.texts(css(".inner .note-button"))[2..5] == ["C4 D D4", "E4 F F4", "G4 G A4"]
  expect text_of(tab, ".bass .note-button") == "C2 Z G2 / G2 X D2 / F2 C F2 / E2 V A2"
}

test "every key of every box plays the two notes that its button shows" {
  set_time_limit(120s)
  (box, button_count) = each(("G/C", 25), ("D/G", 25), ("B/C", 25), ("One-row C", 11))
  tab = open_tab("/")
  tab.click(box)
  labels = tab.texts(css(".note-button"))
  expect labels.size == button_count
  for label in labels {
    cap = label.words().list()[1]
    key = cap.lower_ascii()
    expect "{hold(tab, "{key} left")} {cap} {hold(tab, "{key} right")}" == label
  }
}
