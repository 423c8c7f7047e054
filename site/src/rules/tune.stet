// A tune as it's to be played, with its lengths turned into time.
import ./notation { Length, Mark, ticks_per_beat }
import ./note { Note, Pitch }

pub const slowest = 40
pub const fastest = 200

// Beats in a minute.
pub type Tempo = Int where slowest <= it <= fastest

// The notes that sound together, of which there's often just one. `pause` is the silence before
// them, in milliseconds.
pub data Chord { notes: List<Note>, milliseconds: Size, pause: Int = 0, starts_bar: Bool = false }
  where notes.size > 0 and milliseconds > 0

pub fn Chord.pitches(self) -> List<Pitch> { @notes.map(note => note.pitch()) }

pub fn Chord.name(self) -> Text { @notes.map(note => note.name()).join(" + ") }

pub fn chords_of(marks: [Mark], tempo: Tempo) -> List<Chord> {
  var chords = List<Chord>(), pause = 0, starts_bar = false
  for mark in marks {
    match mark {
      :notes(notes, length) => {
        chords.push(Chord { notes, milliseconds: time_of(length, tempo), pause, starts_bar })
        pause = 0
        starts_bar = false
      }
      :rest(length) => pause += time_of(length, tempo)
      :bar | :line_break => starts_bar = true
    }
  }

  chords
}

// This rounds up, so that a plan never allows too little air.
fn time_of(length: Length, tempo: Tempo) -> Int {
  (length * 60_000).ceil_div(ticks_per_beat * tempo)
}
