// `steps` has the semitones from the key note to each note of the scale.
table Mode   | steps: List<Int> {
  major      | [0, 2, 4, 5, 7, 9, 11]
  dorian     | [0, 2, 3, 5, 7, 9, 10]
  phrygian   | [0, 1, 3, 5, 7, 8, 10]
  lydian     | [0, 2, 4, 6, 7, 9, 11]
  mixolydian | [0, 2, 4, 5, 7, 9, 10]
  minor      | [0, 2, 3, 5, 7, 8, 10]
}

test "every key gives its mode's scale, unless single sharps and flats can't spell that" {
  for mode in Mode.all {
    for letter in Letter.all {
      for accidental in Accidental.all {
        tonic = Note { letter, accidental }
        shifts = List.filled_by(7, degree => {
          plain = Letter.all[(Int(letter) + degree) % 7]
          (plain, (tonic.pitch() + mode.steps[degree] - plain.semitones + 6).floor_mod(12) - 6)
        })

        name = "{letter.title}{accidental.typed} {mode.name}"
        if Key.parse(name) is some(key) {
          expect shifts.all(((plain, shift)) => key.accidental(plain).semitones == shift)
        } else {
          expect shifts.any(((_, shift)) => shift.abs() > 1)
        }
      }
    }
  }
}
