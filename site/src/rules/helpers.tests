import ./notation
import ./tune { Chord, chords_of }

// At this tempo a beat is a second, so the bellows hold six beats of one note at medium loudness.
pub fn slow_tune(text: Str) -> List<Chord> {
  chords_of(notation.parse(text) catch e { panic("{e.message()}") }, 60)
}
