// Turns a tune as it's printed, with repeats and ties, into the notes that are played.
import ../rules/notation { Length, Mark }

pub type Symbol = mark(mark: Mark) | tie | repeat_start | repeat_end | first_ending | double_bar

pub fn as_played(symbols: [Symbol]) -> List<Mark> {
  var marks = List<Mark>(), is_tied = false
  for symbol in with_repeats(symbols) {
    match symbol {
      :tie => is_tied = true
      :mark(:line_break) => end_line(edit marks)
      :mark(:bar) | :repeat_start | :repeat_end | :first_ending | :double_bar => {
        if marks.last() is some(:notes(_, _) | :rest(_)) { marks.push(:bar) }
      }
      :mark(mark) => {
        if not (is_tied and prolong(edit marks, mark)) { marks.push(mark) }
        is_tied = false
      }
    }
  }

  while marks.last() is some(:bar | :line_break) { _ = marks.pop() }
  marks
}

// A repeat that has no opening sign goes back to the last double bar or repeat.
fn with_repeats(symbols: [Symbol]) -> List<Symbol> {
  var played = List<Symbol>(), start = 0, has_opening_sign = false
  for i, symbol in symbols {
    played.push(symbol)
    if symbol == :repeat_end {
      section = symbols[start..i]
      played.extend(section[..(section.find(:first_ending) else section.size)])
      played.push(:double_bar)
    }

    if symbol is :repeat_start | :repeat_end or (symbol == :double_bar and not has_opening_sign) {
      start = i + 1
      has_opening_sign = symbol == :repeat_start
    }
  }

  played
}

fn end_line(edit marks: List<Mark>) {
  if marks.last() is some(:bar) { _ = marks.pop() }
  if marks.last() is some(last) and last != :line_break { marks.push(:line_break) }
}

// Adds a tied note's length to the note before, and returns false if they aren't the same note. A
// tie carries an accidental over a bar line, so those aren't compared.
fn prolong(edit marks: List<Mark>, tied: Mark) -> Bool {
  :notes(notes, extra) = tied else return false
  at = marks.find_last_where(mark => mark is :notes(_, _) | :rest(_)) else return false
  :notes(held, length) = marks[at] else return false
  if held.map(it => (it.letter, it.octave)) != notes.map(it => (it.letter, it.octave)) {
    return false
  }

  total = Length.of(Int(length) + extra) else return false
  marks[at] = :notes(copy held, total)
  true
}
