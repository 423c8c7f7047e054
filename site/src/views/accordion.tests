import random
import test_tabs { BrowserTab, css, open_tab, wait }
import ../helpers { hold, percent_open, sounding, text_of }

with test_tabs

fn grab(tab: BrowserTab) {
  tab.point_at(css("#accordion"), 500.0, 120.0)
  tab.pointer_down()
}

fn drag_to(tab: BrowserTab, x: F64) {
  tab.point_at(css("#accordion"), x, 120.0)
  wait(50ms)
}

test "dragging right pulls, dragging left pushes, and letting go is silent" {
  set_time_limit(120s)
  tab = open_tab("/")
  tab.key_down("d")
  grab(tab)
  drag_to(tab, 600.0)
  expect (sounding(tab), text_of(tab, "#pressure")) == ("D4", "100%")
  drag_to(tab, 400.0)
  expect sounding(tab) == "C4"
  tab.pointer_up()
  wait(50ms)
  expect (sounding(tab), text_of(tab, "#pressure")) == ("–", "0%")
}

test "a gentle drag is quieter, and falls silent once the bellows catch up with the hand" {
  set_time_limit(120s)
  tab = open_tab("/")
  tab.key_down("d")
  grab(tab)
  drag_to(tab, 520.0)
  expect 30 <= (text_of(tab, "#pressure").replace("%", "").to_int() else 0) <= 40
  wait(2s)
  expect (sounding(tab), percent_open(tab)) == ("–", 55)
}

test "a drag overrules the arrow keys, and works the air valve as well as the buttons" {
  set_time_limit(120s)
  tab = open_tab("/")
  grab(tab)
  drag_to(tab, 600.0)
  expect hold(tab, "d left") == "D4"
  before = percent_open(tab)
  expect hold(tab, "space left") == "–"
  expect percent_open(tab) > before + 10
}

test "one finger holds a button while another drags, and an interruption lets go of both" {
  set_time_limit(120s)
  tab = open_tab("/")
  tab.finger_down("Key G: push G4, pull A4", 20.0, 20.0)
  tab.finger_down(css("#accordion"), 500.0, 120.0, finger: 2)
  tab.finger_move(css("#accordion"), 640.0, 120.0, finger: 2)
  wait(50ms)
  expect sounding(tab) == "A4"
  tab.cancel_touch()
  expect hold(tab, "d") == "–"
  expect hold(tab, "left") == "–"
}

test "the rail shows where the bellows are, and the air that's left" {
  set_time_limit(120s)
  tab = open_tab("/")
  expect tab.attribute(css(".bead"), "cx") == "536"
  _ = hold(tab, "space right", time: 1s)
  expect tab.attribute(css(".bead"), "cx") == "706"
  tab.key_down("d")
  tab.key_down("left")
  wait(50ms)
  expect tab.attribute(css(".air-left"), "x2") == "366"
}

test "a finger lets go of a button that was taken away from under it" {
  set_time_limit(120s)
  tab = open_tab("/")
  tab.finger_down("Key Q: push B2, pull D3", 20.0, 20.0)
  tab.press_in("One-row C", "enter")
  tab.finger_up()
  tab.click("G/C")
  expect hold(tab, "left") == "–"
}

test "nothing stays down once every finger is lifted, whatever changed under them" {
  set_time_limit(120s)
  tab = open_tab("/")
  pads = [
    ".outer .pad:first-child",
    ".inner .pad:first-child",
    ".bass .pad:nth-child(4)",
    ".lever.valve",
  ]
  for i, pad in pads { tab.finger_down(css(pad), 20.0, 20.0, finger: i + 1) }
  expect tab.count(css(".pad[aria-pressed=true]")) == pads.size
  tab.press_in(each("One-row C", "D/G", "Greensleeves", "Practice", "Listen"), "enter")
  for i in 0..pads.size {
    tab.finger_move(css("h1"), 5.0, 5.0, finger: i + 1)
    tab.finger_up(finger: i + 1)
  }

  tab.press("escape")
  tab.click("G/C")
  wait(50ms)
  expect tab.count(css(".pad[aria-pressed=true]")) == 0
}

// Her first finger holds the D button, and her second has begun to drag.
fn pull_by_touch() -> BrowserTab {
  tab = open_tab("/")
  tab.set_frame_rate(20)
  tab.finger_down("Key D: push C4, pull D4", 20.0, 20.0)
  tab.finger_down(css("#accordion"), 500.0, 120.0, finger: 2)
  tab
}

fn pull_further(tab: BrowserTab, step: Int) {
  before = percent_open(tab)
  tab.finger_move(css("#accordion"), 530.0 + 10.0 * F64(step), 120.0, finger: 2)
  wait(100ms)
  expect sounding(tab) == "D4" and percent_open(tab) > before
}

test "a finger that brushes the picture leaves the drag alone" {
  set_time_limit(120s)
  tab = pull_by_touch()
  pull_further(tab, 0)
  tab.finger_down(css("#accordion"), 400.0, 80.0, finger: 3)
  pull_further(tab, 1)
  tab.finger_move(css("#accordion"), 200.0, 80.0, finger: 3)
  pull_further(tab, 2)
  tab.finger_up(finger: 3)
  pull_further(tab, 3)
}

// Which way the strap is stretched, as -1, 0 or 1.
fn strap_way(tab: BrowserTab) -> Int {
  path = tab.attribute(css(".strap"), "d") else panic("the strap is a path")
  x = path.words().list()[4].to_float() else panic("its curve begins with a number")
  if x < 112.0 { -1 } else if x > 112.0 { 1 } else { 0 }
}

test "however fingers come and go, the bellows follow just the one that began the drag" {
  set_time_limit(120s)
  tab = open_tab("/")
  tab.set_frame_rate(20)
  var rng = random.new(1), down = Set<Int>(), way = 0
  var dragging: Int? = none
  for _ in 0..60 {
    finger = 1 + rng.below(3)
    x = 250.0 + 100.0 * F64(finger)
    if not down.has(finger) {
      tab.finger_down(css("#accordion"), x, 120.0, finger: finger)
      down.add(finger)
      if dragging is none { dragging = finger }
    } else if rng.below(3) == 0 {
      tab.finger_up(finger: finger)
      _ = down.swap_remove(finger)
      if dragging == finger { (dragging, way) = (none, 0) }
    } else {
      side = 2 * rng.below(2) - 1
      tab.finger_move(css("#accordion"), x + 40.0 * F64(side), 120.0, finger: finger)
      if dragging == finger { way = side }
    }

    expect (tab.count(css("#accordion.held")) == 1, strap_way(tab)) == (dragging is not none, way)
  }
}

test "a finger gives up the drag when it lifts, even if what it touched has gone" {
  set_time_limit(120s)
  tab = open_tab("/")
  tab.key_down("d")
  tab.key_down("left")
  wait(100ms)
  (whole, rail) = (tab.bounding_box(css("#accordion")), tab.bounding_box(css(".air-left")))
  tab.finger_down(css("#accordion"), rail.x - whole.x + 20.0, rail.y + rail.height / 2.0 - whole.y)
  wait(100ms)
  expect tab.count(css(".air-left")) == 0 and tab.count(css("#accordion.held")) == 1
  tab.finger_move(css("h1"), 5.0, 5.0)
  tab.finger_up()
  expect tab.count(css("#accordion.held")) == 0
}
