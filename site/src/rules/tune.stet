// A tune as it's to be played, with its lengths turned into time.
import ./notation { Length, Mark, ticks_per_beat }
import ./note { Note, Pitch }
import ./pin { Pin }

pub const slowest = 40
pub const fastest = 200

// Beats in a minute.
pub type Tempo = Int where slowest <= it <= fastest

// Whether a chord is the first in a slur, a later one, or neither.
pub type Slurring = unslurred | begins | continues

// The notes that sound together, of which there's often just one. `pause` is the silence before
// them, in milliseconds.
pub data Chord {
  notes: List<Note>,
  milliseconds: Size,
  pause: Int = 0,
  starts_bar: Bool = false,
  pin: Pin? = none,
  slur: Slurring = :unslurred,
} where notes.size > 0 and milliseconds > 0

pub fn Chord.pitches(self) -> List<Pitch> { @notes.map(note => note.pitch()) }

pub fn Chord.name(self) -> Text { @notes.map(note => note.name()).join(" + ") }

pub fn Chord.pinned_name(self) -> Text { @name() + (@pin?.typed() else "") }

pub fn chords_of(marks: [Mark], tempo: Tempo) -> List<Chord> {
  // The chords are just the notes that were written, in order, and each has its length and its pin.
  spec written = marks.filter(is_sounded)
  claim result.size == written.size
  claim every i, chord in result {
    written[i] is :notes(notes, length, pin)
      and chord.notes == notes
      and chord.pin == pin
      and chord.milliseconds == time_of(length, tempo)
  }

  // Each begins when everything that was written before it is over, rests included.
  claim every i in 0..result.size { onset(result, i) == written_onsets(marks, tempo)[i] }

  var chords = List<Chord>(), pause = 0, starts_bar = false, slur = Slurring.unslurred
  for at, mark in marks {
    invariant duration(chords) + pause == written_time(marks[..at], tempo)
    invariant chords.size == written_onsets(marks[..at], tempo).size

    match mark {
      :notes(notes, length, pin) => {
        milliseconds = time_of(length, tempo)
        chords.push(Chord { notes, milliseconds, pause, starts_bar, pin, slur })
        pause = 0
        starts_bar = false
        if slur == :begins { slur = :continues }
      }
      :rest(length) => pause += time_of(length, tempo)
      :bar | :line_break => starts_bar = true
      :slur_start => slur = :begins
      :slur_end => slur = :unslurred
    }
  }

  chords
}

spec fn is_sounded(mark: Mark) -> Bool { mark is :notes(_, _, _) }

spec fn written_time(marks: [Mark], tempo: Tempo) -> Int {
  marks.sum(mark => match mark {
    :notes(_, length, _) | :rest(length) => time_of(length, tempo)
    :bar | :line_break | :slur_start | :slur_end => 0
  })
}

// For each mark that has notes, the time that's written before it.
spec fn written_onsets(marks: [Mark], tempo: Tempo) -> [Int] {
  claim result.size == marks.count(is_sounded)

  last = marks.last() else return []
  earlier = marks[..marks.size - 1]
  written_onsets(earlier, tempo)
    + if is_sounded(last) { [written_time(earlier, tempo)] } else { [] }
}

spec fn duration(chords: [Chord]) -> Int { chords.sum(chord => chord.pause + chord.milliseconds) }

// The time from the start of the tune to the start of one chord.
spec fn onset(chords: [Chord], index: Int) -> Int {
  require 0 <= index < chords.size

  duration(chords[..index]) + chords[index].pause
}

// This rounds up, so that a plan never allows too little air.
fn time_of(length: Length, tempo: Tempo) -> Int {
  spec ticks_a_minute = ticks_per_beat * tempo
  claim (result - 1) * ticks_a_minute < length * 60_000 <= result * ticks_a_minute

  (length * 60_000).ceil_div(ticks_per_beat * tempo)
}
