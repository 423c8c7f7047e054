// The way that a tune is typed, as in "(C D:1/2) F#5:2 | - C+E+G:3@push".
import ./note { Note }
import ./pin { Pin }
import ./words { before_last_word, gaps, is_chord, without_byte_order_mark }

// This many ticks can make halves, quarters, triplets and dotted notes.
pub const ticks_per_beat = 48
pub const most_beats = 64

// A player has four fingers on the treble side, and one on the basses.
pub const largest_chord = 5

// The coach plans again while someone is playing, so a tune has to be quick to plan.
pub const longest_tune = 600

pub type Length = Int where 1 <= it <= most_beats * ticks_per_beat

pub type Mark =
  | notes(notes: List<Note>, length: Length, pin: Pin?)
  | rest(length: Length)
  | bar
  | line_break
  | slur_start
  | slur_end

pub type Misprint =
  | not_a_note(word: Text)
  | bad_length(word: Text)
  | large_chord(word: Text)
  | bad_pin(word: Text)
  | pinned_rest(word: Text)
  | open_slur(line: Int)
  | stray_bracket(line: Int)
  | nested_slur(line: Int)
  | empty_slur(line: Int)
  | too_long

pub fn Misprint.message(self) -> Text {
  match self {
    :not_a_note(word) => "“{word}” isn't a note. Try C, F#4 or Bb5, or C+E+G for a chord."
    :bad_length(word) =>
      "“{word}” needs a length such as :2, :1/2 or :1.5, of up to {most_beats} beats."
    :large_chord(word) => "“{word}” needs too many fingers. A chord can have {largest_chord} notes."
    :bad_pin(word) =>
      "“{word}” needs a pin such as @push or @pull, or @push=DF with one key for each note."
    :pinned_rest(word) => "“{word}” is a rest, which can't have a pin."
    :open_slur(line) => "A slur on line {line} is never closed. Put a “)” after its last note."
    :stray_bracket(line) => "A “)” on line {line} closes nothing. A slur begins with a “(”."
    :nested_slur(line) => "A slur on line {line} is inside another. Close the first one before it."
    :empty_slur(line) => "A slur on line {line} has no note. It needs at least one."
    :too_long => "That's more than {longest_tune} notes. Try one part at a time."
  }
}

pub fn parse(text: Str) -> List<Mark> fails Misprint {
  // A line break at the very end begins no new line.
  marks = marks_in(without_byte_order_mark(text).trim_suffix("\n"))
  check_slurs(marks)
  if marks.count(mark => mark is :notes(_, _, _)) > longest_tune { fail Misprint.too_long }
  marks
}

fn marks_in(text: Str) -> List<Mark> fails Misprint {
  var marks = List<Mark>(), rest = text
  loop {
    (word, after_gap) = rest.cut_in(gaps)
    if not word.is_empty() { marks.push(parse_word(word)) }
    next = after_gap else return marks
    if mark_of_gap(rest[word.size]) is some(mark) { marks.push(mark) }
    rest = next
  }
}

table mark_of_gap(gap: u8) -> Mark? {
  '|'  => :bar
  '('  => :slur_start
  ')'  => :slur_end
  '\n' => :line_break
  else => none
}

fn check_slurs(marks: [Mark]) {
  var line = 1, has_note = false
  var opened_on: Int? = none
  for mark in marks {
    match mark {
      :slur_start => {
        if opened_on is not none { fail Misprint.nested_slur(line) }
        opened_on = line
        has_note = false
      }
      :slur_end => {
        first_line = opened_on.take() else fail Misprint.stray_bracket(line)
        if not has_note { fail Misprint.empty_slur(first_line) }
      }
      :notes(_, _, _) => has_note = true
      :line_break => line += 1
      :rest(_) | :bar => continue
    }
  }

  if opened_on is some(first_line) { fail Misprint.open_slur(first_line) }
}

fn parse_word(word: Str) -> Mark {
  (unpinned, typed_pin) = word.cut('@')
  (names, beats) = unpinned.cut(':')
  length = parse_length(beats else "1") else fail Misprint.bad_length(word)
  if not is_chord(word) {
    if typed_pin is not none { fail Misprint.pinned_rest(word) }
    return :rest(length)
  }

  var notes = List<Note>()
  for name in names.split('+') {
    note = Note.parse(name) else fail Misprint.not_a_note(word)
    if not notes.any(other => other.pitch() == note.pitch()) { notes.push(note) }
  }

  if notes.size > largest_chord { fail Misprint.large_chord(word) }
  pin = Pin.parse(typed_pin else return :notes(notes, length, none))
    else fail Misprint.bad_pin(word)
  if not pin.keys.is_empty() and pin.keys.size != notes.size { fail Misprint.bad_pin(word) }
  :notes(notes, length, pin)
}

fn parse_length(beats: Str) -> Length? {
  (above, below) = beats.cut('/')
  count = (try above.to_float()) / (try (below else "1").to_float())
  Length.of(try (count * F64(ticks_per_beat)).round().to_int())
}

pub fn print(marks: [Mark]) -> Text {
  var text = ""
  for i, mark in marks {
    touches = i == 0 or mark is :line_break | :slur_end or marks[i - 1] is :line_break | :slur_start
    if not touches { text.add(" ") }
    text.add(mark.word())
  }

  text
}

pub fn Mark.word(self) -> Text {
  match self {
    :notes(notes, length, pin) =>
      notes.map(note => note.typed()).join("+") + suffix(length) + (pin?.typed() else "")
    :rest(length) => "-{suffix(length)}"
    :bar => "|"
    :line_break => "\n"
    :slur_start => "("
    :slur_end => ")"
  }
}

fn suffix(length: Length) -> Text {
  if length == ticks_per_beat { return "" }
  var below = 1
  while length * below % ticks_per_beat != 0 { below += 1 }
  above = length * below / ticks_per_beat
  if below == 1 { ":{above}" } else { ":{above}/{below}" }
}

pub fn with_mark(text: Str, mark: Mark) -> Text {
  needs_space = text.bytes.last() is some(last) and not last.is_space()
  if needs_space { "{text} {mark.word()}" } else { "{text}{mark.word()}" }
}

// If the text ends with a slur, its last word is the last one inside the brackets.
pub fn without_last_word(text: Str) -> Text {
  trimmed = text.trim()
  unclosed = trimmed.strip_suffix(")") else return before_last_word(trimmed)

  // A bracket that closes nothing goes by itself.
  (before_slur, some(slurred)) = unclosed.cut_last('(') else return unclosed.trim()

  // A slur keeps its brackets for as long as it has a note.
  kept = before_last_word(slurred.trim_end())
  if has_no_note(kept) { "{before_slur}{kept}".trim() } else { "{before_slur}({kept})" }
}

// `slurred` is what follows an opening bracket. A misprint in it may have been meant for a note.
fn has_no_note(slurred: Str) -> Bool {
  marks = marks_in(slurred) catch _ { return false }
  end = marks.find(:slur_end) else marks.size
  not marks[..end].any(mark => mark is :notes(_, _, _))
}

// Returns none if a note would become too high or too low to write.
pub fn transposed(marks: [Mark], semitones: Int) -> List<Mark>? {
  claim if result is some(moved) {
    moved.size == marks.size and every i, mark in marks { is_moved(mark, moved[i], semitones) }
  }

  // The notes that can be written run from C0 to B9.
  claim (result is not none) == every mark in marks {
    if mark is :notes(notes, _, _) {
      every note in notes { 12 <= note.pitch() + semitones < 132 }
    }
  }

  var moved = List<Mark>()
  for mark in marks {
    if mark is :notes(notes, length, pin) {
      shifted = notes.filter_map(note => Note.at(note.pitch() + semitones))
      if shifted.size < notes.size { return none }
      moved.push(:notes(shifted, length, pin))
    } else {
      moved.push(mark)
    }
  }

  moved
}

// Whether every note has moved by the same interval, and nothing else has changed.
spec fn is_moved(before: Mark, after: Mark, semitones: Int) -> Bool {
  :notes(notes, length, pin) = before else return after == before
  after is :notes(shifted, kept_length, kept_pin)
    and kept_length == length
    and kept_pin == pin
    and shifted.size == notes.size
    and every i, note in notes { shifted[i].pitch() == note.pitch() + semitones }
}
