// What each tune keeps in the browser.
import test_tabs { BrowserTab, open_tab }
import ../helpers { NoAudio, fingering, open_own_tune, text_of }
import ./speaker { Audio }

with test_tabs, Audio = NoAudio {}

fn chosen_row(tab: BrowserTab) -> Text { text_of(tab, "[aria-label=Row] [aria-pressed=true]") }

test "what's typed outlasts opening another tune, and a reload" {
  tab = open_tab("/")
  tab.click("My own tune")
  tab.type("Notes", "C D E")
  tab.type("Beats a minute", "72")
  tab.click("First scale")
  expect text_of(tab, "#tempo") == "Tempo 80"
  tab.reload()
  tab.click("My own tune")
  expect (tab.value("Notes"), text_of(tab, "#tempo")) == ("C D E", "Tempo 72")
}

test "each tune keeps its own row, through edits, a new tempo and a reload" {
  tab = open_own_tune("G", box: "G/C", tempo: 60)
  expect chosen_row(tab) == "Any row"
  tab.click("Inner")
  tab.type("Notes", "B")
  tab.type("Beats a minute", "70")
  tab.reload()
  expect (chosen_row(tab), fingering(tab)) == ("Inner", "Pull H")
  tab.click("When the Saints")
  expect chosen_row(tab) == "Any row"
}

test "a tune that was saved before there were rows opens on any row" {
  tab = open_tab("/")
  tab.store(:local, "tunes", `{"open":"own","drafts":[{"song":"own","text":"C:4 C:4","tempo":60}]}`)
  tab.reload()
  expect (chosen_row(tab), fingering(tab)) == ("Any row", "Push D / Pull R")
}
