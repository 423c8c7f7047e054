// Turns a tune as it's printed, with repeats and ties, into the notes that are played.
import ../rules/notation { Length, Mark }
import ../rules/note { Note }

// A note as it's printed. If it has no accidental of its own, a tie can give it one.
pub data Head { note: Note, has_accidental: Bool }

pub type Symbol =
  | notes(heads: List<Head>, length: Length)
  | rest(length: Length)
  | tie
  | line_break
  | bar
  | double_bar
  | repeat_start
  | repeat_end
  | first_ending
  | second_ending

// A first ending that isn't repeated, or a second that is, leaves the order of the bars to a guess.
pub data UnclearEndings {}

pub fn UnclearEndings.message(self) -> Text {
  "This ABC's endings are unclear. End each first ending with “:|”, and each second with “||”."
}

pub fn as_played(symbols: [Symbol]) -> List<Mark> {
  var marks = List<Mark>(), is_tied = false
  for symbol in with_repeats(symbols) {
    match symbol {
      :tie => is_tied = true
      :line_break => end_line(edit marks)
      :bar | :repeat_start | :repeat_end | :first_ending | :second_ending | :double_bar => {
        if marks.last() is some(:notes(_, _, _) | :rest(_)) { marks.push(:bar) }
      }
      :rest(length) => marks.push(:rest(length))
      :notes(heads, length) if is_tied => tie_on(edit marks, heads, length)
      :notes(heads, length) => marks.push(:notes(heads.map(head => head.note), length, none))
    }

    if symbol is :notes(_, _) | :rest(_) { is_tied = false }
  }

  while marks.last() is some(:bar | :line_break) { _ = marks.pop() }
  marks
}

type Ending = first | second

// A repeat that has no opening sign goes back to the last double bar or repeat.
fn with_repeats(symbols: [Symbol]) -> List<Symbol> {
  var played = List<Symbol>(), start = 0, has_opening_sign = false
  var ending: Ending? = none
  for i, symbol in symbols {
    ending = ending_after(symbol, ending)
    played.push(symbol)
    if symbol == :repeat_end {
      section = symbols[start..i]
      played.extend(section[..(section.find(:first_ending) else section.size)])
      played.push(:double_bar)
    }

    // A double bar at either end of a first ending is still inside its part.
    ends_part = symbol == :double_bar
      and not has_opening_sign
      and ending != :first
      and symbols[i + 1..].first_where(next => next != :line_break) != :first_ending
    if ends_part or symbol is :repeat_start | :repeat_end {
      start = i + 1
      has_opening_sign = symbol == :repeat_start
    }
  }

  if ending == :first { fail UnclearEndings {} }
  played
}

// The ending that's being read once this symbol has been.
fn ending_after(symbol: Symbol, ending: Ending?) -> Ending? {
  match (ending, symbol) {
    (none, :first_ending) => :first
    (none, :second_ending) => :second
    (some(:first), :repeat_end) | (some(:second), :double_bar | :repeat_start) => none
    (
      some(_),
      :first_ending | :second_ending | :repeat_start | :repeat_end,
    ) => fail UnclearEndings {}
    else => ending
  }
}

fn end_line(edit marks: List<Mark>) {
  if marks.last() is some(:bar) { _ = marks.pop() }
  if marks.last() is some(last) and last != :line_break { marks.push(:line_break) }
}

// Lengthens the chord before, if these are the same notes. People write ties for slurs too, so any
// others are played afresh.
fn tie_on(edit marks: List<Mark>, heads: [Head], extra: Length) {
  var notes = heads.map(head => head.note)
  if marks.find_last_where(mark => mark is :notes(_, _, _) | :rest(_)) is some(at)
      and marks[at] is :notes(held, length, _) {
    notes = heads.map(head => head.tied_from(held))
    if pitches(notes) == pitches(held) and Length.of(Int(length) + extra) is some(total) {
      marks[at] = :notes(copy held, total, none)
      return
    }
  }

  marks.push(:notes(notes, extra, none))
}

// A tie carries an accidental over a bar line.
fn Head.tied_from(self, held: [Note]) -> Note {
  if @has_accidental { return @note }
  held.first_where(it => it.letter == @note.letter and it.octave == @note.octave) else @note
}

fn pitches(notes: [Note]) -> List<Int> { notes.map(note => note.pitch()).sorted() }
