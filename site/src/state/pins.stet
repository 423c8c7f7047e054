// The controls that write or remove pins in the tune that's open.
import ../abc/abc
import ../rules/bars { pins_for_matching_bars }
import ../rules/move { Move }
import ../rules/obstacle { has_unfit_pin }
import ../rules/pin { Pin }
import ../rules/pinning { with_pins, without_pins }
import ./book
import ./rewrites
import ./settings

pub live has_pins = book.text.has('@') and not abc.is_abc(book.text)
pub live has_unfit_pins = book.chords.any(chord => has_unfit_pin(settings.box, chord))

// This is an ordinary edit, with no Undo.
pub fn set_pin(index: Size, pin: Pin?) {
  var pins = book.chords.map(chord => chord.pin)
  pins[index] = pin
  _ = book.repin(with_pins(book.text, pins))
}

// A press that changes nothing leaves any earlier Undo.
fn repin_with_undo(pinned: Str, notice: Str) {
  replacement = book.repin(pinned) else return
  rewrites.offer_undo(replacement, notice)
}

pub fn remove_all_pins() {
  repin_with_undo(without_pins(book.text), "All the pins are gone.")
}

pub fn remove_unfit_pins() {
  pins = book.chords.map(chord => if has_unfit_pin(settings.box, chord) { none } else { chord.pin })
  repin_with_undo(with_pins(book.text, pins), "The pins that didn't fit are gone.")
}

// `shown` is the fingering on the chart, which a practice may have changed.
pub fn keep_fingering(shown: [Move]) {
  pins = shown.map(move => some(move.grip.pin()))
  repin_with_undo(with_pins(book.text, pins), "Every note is pinned.")
}

pub fn finger_matching_bars(shown: [Move], selected: Size) {
  pins = pins_for_matching_bars(book.marks, shown.map(move => move.grip.pin()), selected)
  repin_with_undo(with_pins(book.text, pins), "That bar and any like it are pinned.")
}
