import test_tabs { BrowserTab, css, open_tab, wait }
import ./state/speaker { Audio }

pub data NoAudio {}

pub NoAudio is Audio {
  fn is_supported(self) -> Bool { false }
}

// At tempo 60 a beat of one note uses a sixth of the travel. On the one-row box, a note has just
// one button. The box is chosen last, which takes the keys back from the notes.
pub fn open_own_tune(notes: Str, box: Str, tempo: Int) -> BrowserTab {
  tab = open_tab("/")
  tab.click("My own tune")
  tab.type("Beats a minute", "{tempo}")
  tab.type("Notes", notes)
  tab.click(box)
  tab
}

// Only a real browser has a layout, and fields with undo. The simulated one hands over any test
// that asks for reduced motion.
pub fn open_in_chromium() -> BrowserTab {
  tab = open_tab("/")
  tab.set_reduced_motion(true)
  tab
}

// A tab that the browser has frozen misses what another one saves.
pub fn edit_unheard(tab: BrowserTab, from: Str, to: Str) {
  book = tab.stored(:local, "tunes") else panic("the tunes have been saved")
  expect book.contains(from)
  tab.store(:local, "tunes", book.replace(from, to), is_heard: false)
}

pub fn text_of(tab: BrowserTab, selector: Str) -> Text { tab.texts(css(selector)).join(" / ") }

pub fn sounding(tab: BrowserTab) -> Text { text_of(tab, "#sounding") }

pub fn percent_open(tab: BrowserTab) -> Int {
  text_of(tab, "#opening").replace("%", "").to_int() else panic("the opening is a percentage")
}

pub fn lit_keys(tab: BrowserTab) -> Text { text_of(tab, ".lit kbd") }

// The keys are named as in "d left".
pub fn keys_down(tab: BrowserTab, keys: Str) {
  for key in keys.words() { tab.key_down(key) }
}

// Holds some keys for a time, and returns what was sounding just before they were let go.
pub fn hold(tab: BrowserTab, keys: Str, time: Duration = 100ms) -> Text {
  keys_down(tab, keys)
  let_go_after(tab, keys, time)
}

fn let_go_after(tab: BrowserTab, keys: Str, time: Duration) -> Text {
  wait(time)
  heard = sounding(tab)
  for key in keys.words() { tab.key_up(key) }
  wait(50ms)
  heard
}

// Holds the lit keys until `lateness` after the light changes, and returns what was lit. It needs
// a wide window, since a phone's levers don't name their keys.
pub fn follow_the_light(tab: BrowserTab, lateness: Duration = 0ms) -> Text {
  (lit, played) = (lit_keys(tab), tab.count(css(".played")))
  keys = lit.replace(" /", "").replace("←", "left").replace("→", "right").lower_ascii()
  keys_down(tab, keys)
  while lit_keys(tab) == lit and tab.count(css(".played")) == played { wait(50ms) }
  _ = let_go_after(tab, keys, lateness)

  // She pauses before she looks at the lights again.
  wait(50ms)
  lit
}

// The chart's directions and keys, as in "Push D / Pull R T", without its breaths.
pub fn fingering(tab: BrowserTab) -> Text {
  directions = tab.texts(css("button.step b"))
  keys = tab.texts(css("button.step .caps"))
  List.filled_by(keys.size, i => "{directions[i]} {keys[i]}").join(" / ")
}

pub fn select_note(tab: BrowserTab, index: Int) { tab.click(css("#move-{index} > button")) }

// The chart's directions and breaths, as in "Pull Air ← Pull".
pub fn steps(tab: BrowserTab) -> Text { text_of(tab, ".step b").replace(" /", "") }
