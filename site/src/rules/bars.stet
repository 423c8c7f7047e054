// Giving one bar's fingering to the bars that are like it.
import ./notation { Length, Mark }
import ./note { Pitch }
import ./pin { Pin }

// `shown` has a pin for each of the tune's chords, and so does the result. The bar with the chord
// at `selected` gets its own from `shown`, and so do the bars that match it. The rest keep theirs.
pub fn pins_for_matching_bars(marks: [Mark], shown: [Pin], selected: Size) -> List<Pin?> {
  bars = marks.split_where(mark => mark is :bar | :line_break)
  var first = 0
  for model in bars {
    end = first + pins_in(model).size
    if selected < end {
      pins = shown[first..end].map(pin => some(pin))
      return bars.flat_map(bar => if music_of(bar) == music_of(model) {
        pins
      } else {
        pins_in(bar)
      })
    }

    first = end
  }

  panic("the selected chord is in the tune")
}

fn pins_in(bar: [Mark]) -> List<Pin?> {
  bar.flat_map(mark => if mark is :notes(_, _, pin) { [pin] } else { [] })
}

// A bar without its spelling, its pins or its slurs. A rest has no pitches.
fn music_of(bar: [Mark]) -> List<(List<Pitch>, Length)> {
  bar.filter_map(mark => match mark {
    :notes(notes, length, _) => (notes.map(note => note.pitch()), length)
    :rest(length) => (List<Pitch>(), length)
    :bar | :line_break | :slur_start | :slur_end => none
  })
}
