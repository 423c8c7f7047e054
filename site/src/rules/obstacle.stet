// What can stop a tune from being played.
import ./bellows { Loudness, travel }
import ./grip { can_finger, can_finger_as, has_pitch }
import ./note { Note }
import ./tune { Chord }
import ./tuning { Button, Direction }

pub fn air_for(chord: Chord, loudness: Loudness) -> Int {
  chord.notes.size * loudness.pressure * chord.milliseconds
}

pub fn can_play(box: [Button], chord: Chord, loudness: Loudness) -> Bool {
  // Only the instrument and the pin limit what can be played.
  spec has_buttons = match chord.pin {
    none => any direction: Direction {
      every note in chord.notes {
        any button in box { button.pitch(direction) == note.pitch() }
      }
    }
    some(pin) => every i, note in chord.notes {
      any button in box {
        button.pitch(pin.direction) == note.pitch()
          and (pin.keys.is_empty() or pin.keys.get(i) == button.cap())
      }
    }
  }

  claim result
    == (has_buttons and chord.notes.size * loudness.pressure * chord.milliseconds <= travel)

  claim if result { chord.notes.all(note => has_note(box, note)) }

  can_finger_as(box, chord.pitches(), chord.pin) and air_for(chord, loudness) <= travel
}

// Whether the box has the chord's notes, but can't give them as they're pinned.
pub fn has_unfit_pin(box: [Button], chord: Chord) -> Bool {
  chord.pin is not none
    and chord.notes.all(note => has_note(box, note))
    and not can_finger_as(box, chord.pitches(), chord.pin)
}

// Changing or removing a playable chord's pin leaves it playable, unless the new pin doesn't fit.
pub proof fn fitting_pins_do_no_harm(
  box: [Button],
  before: Chord,
  after: Chord,
  loudness: Loudness,
) {
  require after.notes == before.notes and after.milliseconds == before.milliseconds

  claim if can_play(box, before, loudness) {
    can_play(box, after, loudness) != has_unfit_pin(box, after)
  }
}

fn has_note(box: [Button], note: Note) -> Bool {
  claim result == box.any(button => button.push == note.pitch() or button.pull == note.pitch())

  has_pitch(box, note.pitch(), :push) or has_pitch(box, note.pitch(), :pull)
}

// The tune's notes that no button has, in the order that they first come.
pub fn missing_notes(box: [Button], chords: [Chord]) -> List<Note> {
  claim every note: Note {
    result.has(note)
      == (chords.any(chord => chord.notes.has(note))
        and box.all(button => button.push != note.pitch() and button.pull != note.pitch()))
  }

  claim result.is_empty() == chords.all(chord => chord.notes.all(note => has_note(box, note)))

  without_repeats(chords.flat_map(chord => chord.notes).filter(note => not has_note(box, note)))
}

fn without_repeats<T: Equal + Copy>(items: [T]) -> List<T> {
  claim every item: T { result.has(item) == items.has(item) }

  var kept = List<T>()
  for item in items {
    if not kept.has(item) { kept.push(item) }
  }

  kept
}

// A sentence for each kind of obstacle that the tune has, which names the notes at fault.
pub fn explain(box: [Button], chords: [Chord], loudness: Loudness) -> List<Text> {
  // Every tune that's refused gets a reason, and no other does.
  claim result.is_empty() == chords.all(chord => can_play(box, chord, loudness))

  // The first sentence lists the missing notes, and nothing else.
  spec names = missing_notes(box, chords).map(note => note.name())
  claim if not names.is_empty() {
    result.size > 0 and result[0] == "Not on this box: {without_repeats(names).join(", ")}."
  }

  // Nobody is left to guess which note or chord is at fault.
  claim every note in missing_notes(box, chords) { mentions(result, note.name()) }
  claim every chord in chords {
    if chord.notes.all(note => has_note(box, note)) and not can_play(box, chord, loudness) {
      mentions(result, name_at_fault(box, chord))
    }
  }

  missing = missing_notes(box, chords)
  on_box = chords.filter(chord => chord.notes.all(note => has_note(box, note)))
  listed("Not on this box", missing.map(note => note.name()))
    + explain_chords(box, on_box, loudness)
}

fn explain_chords(box: [Button], chords: [Chord], loudness: Loudness) -> List<Text> {
  proved require every chord in chords { chord.notes.all(note => has_note(box, note)) }
  claim result.is_empty() == chords.all(chord => can_play(box, chord, loudness))
  claim every chord in chords {
    can_play(box, chord, loudness) or mentions(result, name_at_fault(box, chord))
  }

  split = chords.filter(chord => not can_finger(box, chord.pitches()))
  unfit = chords.filter(chord => has_unfit_pin(box, chord))
  breathless = chords.filter(chord => air_for(chord, loudness) > travel)
  prove every chord in chords {
    can_play(box, chord, loudness)
      != (split.has(chord) or unfit.has(chord) or breathless.has(chord))
  }

  of_split = listed("Needs a push and a pull at once", split.map(chord => chord.name()))
  of_unfit = listed("Can't be played as pinned", unfit.map(chord => chord.pinned_name()))
  of_breathless =
    listed("Longer than the bellows last at this loudness", breathless.map(chord => chord.name()))
  sentences = of_split + of_unfit + of_breathless
  prove every chord in split { mentions(sentences, chord.name()) }
  prove every chord in unfit { mentions(sentences, chord.pinned_name()) }
  prove every chord in breathless { mentions(sentences, chord.name()) }
  sentences
}

spec fn name_at_fault(box: [Button], chord: Chord) -> Text {
  if has_unfit_pin(box, chord) { chord.pinned_name() } else { chord.name() }
}

spec fn mentions(sentences: [Text], name: Str) -> Bool {
  any sentence in sentences { sentence.contains(name) }
}

fn listed(trouble: Str, names: [Text]) -> List<Text> {
  claim every name in names { mentions(result, name) }
  claim result.is_empty() == names.is_empty()

  if names.is_empty() { [] } else { ["{trouble}: {without_repeats(names).join(", ")}."] }
}
