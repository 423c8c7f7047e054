// Converting ABC on the page.
import test_tabs { BrowserTab, css, open_tab }
import ../helpers { NoAudio, open_own_tune, text_of }
import ../state/speaker { Audio }

with test_tabs, Audio = NoAudio {}

fn abc_in_g(music: Str, header: Str = "") -> Text { "X:1\nL:1/4\n{header}K:G\n{music}" }

// What the page names beside "Convert it".
fn left_out(tab: BrowserTab) -> Text? {
  expect tab.is_visible("Convert it")
  warning = try tab.texts(css(".troubles p")).get(1)
  names = warning.strip_prefix("Converting leaves out ")
    ?.strip_suffix(", so the notes will need editing.")
  names else warning
}

test "a jig in ABC is converted, and then planned" {
  tab = open_tab("/")
  tab.click("My own tune")
  tab.paste("Notes", "T:The Kesh\nM:6/8\nK:Gmaj\n|:G3 GAB:|")
  tab.click("Convert it")
  expect tab.value("Notes") == "G4:3/2 G4:1/2 A4:1/2 B4:1/2 | G4:3/2 G4:1/2 A4:1/2 B4:1/2"
  expect text_of(tab, "#summary").starts_with("8 notes")
}

test "ABC's own slurs are left out" {
  tab = open_own_tune("", box: "G/C", tempo: 60)
  tab.paste("Notes", "X:1\nL:1/4\nK:C\n(CD) EF|")
  tab.click("Convert it")
  expect tab.value("Notes") == "C4 D4 E4 F4"
}

test "an @ in ABC isn't a pin" {
  tab = open_own_tune(abc_in_g("GA|", header: "Z:me@home\n"), box: "G/C", tempo: 100)
  expect tab.is_disabled("Remove all pins")
}

test "ABC whose endings are unclear says how to mend them" {
  tab = open_tab("/")
  tab.type("Notes", "K:C\n|:C|1D:|2E:|")
  expect text_of(tab, ".troubles p")
    == "This ABC's endings are unclear. End each first ending with “:|”, and each second with “||”."
  expect not tab.is_visible("Convert it")
  tab.type("Notes", "K:C\n|:C|1D:|2E||")
  expect tab.is_visible("Convert it")
}

test "words or a second tune after a blank line are refused, and quoted" {
  (rest, quoted) = each(("Added a bad edge", "Added a bad edge"), ("T:Second\nK:D\nFc|", "Fc|"))
  tab = open_own_tune(abc_in_g("GA|\n\n{rest}"), box: "G/C", tempo: 100)
  expect text_of(tab, ".troubles p")
    == "A blank line ends a tune, but this ABC goes on with “{quoted}”. Remove that, or the blank line if the tune isn't over."
  expect not tab.is_visible("Convert it")
}

test "a blank line is fine before the notes, and so are comments and fields after one" {
  tab = open_own_tune(abc_in_g("\nGA|\n\n% from Sligo\nW:some words"), box: "G/C", tempo: 100)
  tab.click("Convert it")
  expect tab.value("Notes") == "G4 A4"
}

test "a D.C. is named before it's left out, but guitar chords and ornaments aren't" {
  (music, expected) = each(
    ("GA!fine!|Bc!D.C.!|]", some("D.C.")),
    (`GA"Fine"|Bc"D.C."|]`, some("D.C.")),
    (`"D"GA|"C"!trill!Bc|`, none),
  )

  tab = open_own_tune(abc_in_g(music), box: "G/C", tempo: 100)
  expect left_out(tab) == expected
  tab.click("Convert it")
  expect tab.value("Notes") == "G4 A4 | B4 C5" and text_of(tab, ".troubles p") == ""
}

test "several kinds are named in one sentence" {
  tab = open_own_tune(
    abc_in_g("!segno!GA!coda!|Bc!D.S.!|", header: "P:AAB\n"),
    box: "G/C",
    tempo: 100,
  )
  expect left_out(tab) == "D.S., a coda and an order of parts"
}

test "an order of parts is named, but their labels aren't" {
  (header, expected) = each(("", none), ("P:ABA\n", some("an order of parts")))
  tab = open_own_tune(abc_in_g("P:A\nG|\nP:B\nB|", header: header), box: "G/C", tempo: 100)
  expect left_out(tab) == expected
}

test "an octave shift is named, in the music or in the voice" {
  (header, music) = each(("", "GA|!8va(!Bc!8va)!|"), ("V:1 octave=-1\n", "GA|"))
  tab = open_own_tune(abc_in_g(music, header: header), box: "G/C", tempo: 100)
  expect left_out(tab) == "an octave shift"
}

test "a change of key inside a repeat is undone when the repeat begins again" {
  tab = open_own_tune(abc_in_g("|:F[K:C]F:|"), box: "G/C", tempo: 60)
  tab.click("Convert it")
  expect tab.value("Notes") == "F#4 F4 | F#4 F4"
}
