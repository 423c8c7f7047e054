// Single changes that would make an unplayable tune playable.
import ./bellows { Loudness }
import ./notation { Mark, transposed }
import ./obstacle { can_play }
import ./plan { Plan }
import ./tune { Chord, Tempo, chords_of }
import ./tuning { Tuning }

const widest_transposition = 24

pub type Remedy =
  | soften(loudness: Loudness)
  | change_box(tuning: Tuning)
  | transpose(semitones: Int)

pub fn Remedy.label(self) -> Text {
  match self {
    :soften(loudness) => "Play it {loudness.name}"
    :change_box(tuning) => "Use the {tuning.title} box"
    :transpose(semitones) => {
      way = if semitones > 0 { "up" } else { "down" }
      "Move it {way} {semitones.abs().with_noun("semitone", "semitones")}"
    }
  }
}

// At most one of each kind, and the smallest change that works.
pub fn remedies_for(
  marks: [Mark],
  tempo: Tempo,
  tuning: Tuning,
  loudness: Loudness,
) -> List<Remedy> {
  claim every remedy in result { works(remedy, marks, tempo, tuning, loudness) }

  // An unplayable tune is offered something, if another loudness or another box would do.
  spec written = chords_of(marks, tempo)
  claim if result.is_empty() and not is_playable(written, tuning, loudness) {
    (every softer: Loudness { not is_playable(written, tuning, softer) })
      and every other: Tuning { not is_playable(written, other, loudness) }
  }

  chords = chords_of(marks, tempo)
  if is_playable(chords, tuning, loudness) { return [] }

  var found = List<Remedy>()
  if Loudness.all.last_where(it => is_playable(chords, tuning, it)) is some(softer) {
    found.push(:soften(softer))
  }

  if Tuning.all.first_where(it => is_playable(chords, it, loudness)) is some(other) {
    found.push(:change_box(other))
  }

  if nearest_key(marks, tempo, tuning, loudness) is some(semitones) {
    found.push(:transpose(semitones))
  }

  found
}

// Whether the tune can be played once this one change has been made.
spec fn works(
  remedy: Remedy,
  marks: [Mark],
  tempo: Tempo,
  tuning: Tuning,
  loudness: Loudness,
) -> Bool {
  match remedy {
    :soften(softer) => is_playable(chords_of(marks, tempo), tuning, softer)
    :change_box(other) => is_playable(chords_of(marks, tempo), other, loudness)
    :transpose(semitones) => transposed(marks, semitones) is some(moved)
      and is_playable(chords_of(moved, tempo), tuning, loudness)
  }
}

fn nearest_key(marks: [Mark], tempo: Tempo, tuning: Tuning, loudness: Loudness) -> Int? {
  for distance in 1..=widest_transposition {
    for semitones in [distance, -distance] {
      moved = transposed(marks, semitones) else continue
      if is_playable(chords_of(moved, tempo), tuning, loudness) { return semitones }
    }
  }

  none
}

fn is_playable(chords: [Chord], tuning: Tuning, loudness: Loudness) -> Bool {
  claim if Plan.of(tuning.buttons(), chords, loudness) returns fingering {
    result == (fingering is not none)
  }

  box = tuning.buttons()
  chords.all(chord => can_play(box, chord, loudness))
}
