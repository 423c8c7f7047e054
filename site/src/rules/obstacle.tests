import ./helpers { slow_tune }
import ./tuning { Tuning }

fn troubles(text: Str, loudness: Loudness = :medium) -> List<Text> {
  explain(Tuning.g_c.buttons(), slow_tune(text), loudness)
}

test "each missing note is named once, as it was spelled, even in a chord" {
  expect troubles("C Db E+G# Db C8") == ["Not on this box: D♭4, G♯4, C8."]
}

test "a chord whose notes go different ways is named" {
  expect troubles("C+E F+G") == ["Needs a push and a pull at once: F4 + G4."]
}

test "a pin that doesn't fit is named with its note, beside any other reasons" {
  expect troubles("C F@push G@push=D A@pull=U C+E@push=FD C+E@push=DD F@push")
    == ["Can't be played as pinned: F4@push, G4@push=D, C4 + E4@push=FD, C4 + E4@push=DD."]
  expect troubles("C#@push F+G@pull D:7@push=Q") == [
    "Not on this box: C♯4.",
    "Needs a push and a pull at once: F4 + G4.",
    "Can't be played as pinned: F4 + G4@pull, D4@push=Q.",
    "Longer than the bellows last at this loudness: D4.",
  ]
}

test "a note may use the whole travel, and no more" {
  expect troubles("C:6 C+E+G:2").is_empty()
  expect troubles("C:6.1 C+E+G:2.1")
    == ["Longer than the bellows last at this loudness: C4, C4 + E4 + G4."]
  expect troubles("C:10", loudness: :soft).is_empty()
  expect troubles("C:5", loudness: :loud).size == 1
}

test "there's an explanation exactly when a chord can't be played" (
  tuning: Tuning,
  loudness: Loudness,
) {
  chords =
    slow_tune("{each("C", "C#", "F+G", "G+B", "G+Bb")}:{each(1, 3, 7)}{each("", "@push", "@pull")}")
  box = tuning.buttons()
  expect explain(box, chords, loudness).is_empty() == can_play(box, chords[0], loudness)
}
