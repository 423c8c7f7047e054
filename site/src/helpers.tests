import test_tabs { BrowserTab, css, wait }

pub fn text_of(tab: BrowserTab, selector: Str) -> Text { tab.texts(css(selector)).join(" / ") }

pub fn sounding(tab: BrowserTab) -> Text { text_of(tab, "#sounding") }

pub fn percent_open(tab: BrowserTab) -> Int {
  text_of(tab, "#opening").replace("%", "").to_int() else panic("the opening is a percentage")
}

// Holds some keys, such as "d left", and returns what was sounding just before they were let go.
pub fn hold(tab: BrowserTab, keys: Str, time: Duration = 100ms) -> Text {
  for key in keys.words() { tab.key_down(key) }
  wait(time)
  heard = sounding(tab)
  for key in keys.words() { tab.key_up(key) }
  wait(50ms)
  heard
}
