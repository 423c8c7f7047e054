// Reads one tune in ABC, the notation that most folk tunes are shared in. Ornaments, guitar chords
// and each `Omission` are left out, and anything else that isn't understood is refused.
import scan { Scanner }
import ../rules/notation { Length, Mark, ticks_per_beat }
import ../rules/note { Accidental, Letter, Note, Octave }
import ./key { Key }
import ./omission { Omission }
import ./symbols { Head, Symbol, UnclearEndings, as_played }

const whole_note = F64(4 * ticks_per_beat)
const digits = ascii_set("0123456789")
const ignored = ascii_set(" \t\r\\`~.)HLMPTuv")
const after_ornament_name = ascii_set("! \t|[:]")

pub data Conversion { marks: List<Mark>, omissions: List<Omission> }

pub data Unreadable { near: Text }

pub fn Unreadable.message(self) -> Text { "This ABC can't be read at “{@near}”." }

// A line that would be read as music, after the blank line that ends the tune.
pub data PastTheEnd { near: Text }

pub fn PastTheEnd.message(self) -> Text {
  "A blank line ends a tune, but this ABC goes on with “{@near}”. Remove that, or the blank line if the tune isn't over."
}

// A note, a chord, or a rest if it has no notes. `units` is its length as it's written.
data Written { heads: List<Head>, units: F64 }

// A group of notes that are played in the time of another number of them.
data Tuplet { notes_left: Int = 0, stretch: F64 = 1.0 }

data Reader {
  key: Key = Key {},
  // In ticks. The meter sets the unit of length only if the tune doesn't.
  unit: F64? = none,
  meter_unit: F64 = whole_note / 8.0,
  // An accidental lasts until the end of its bar.
  accidentals: Map<Letter, Accidental> = Map(),
  tuplet: Tuplet = Tuplet {},
  next_stretch: F64 = 1.0,
  symbols: List<Symbol> = [],
  omissions: Set<Omission> = Set(),
  // The first K: line ends the header.
  is_in_header: Bool = true,
  has_ended: Bool = false,
}

// Every tune in ABC has a line that gives its key.
pub fn is_abc(text: Str) -> Bool { text.lines().any(line => line.trim().starts_with("K:")) }

pub fn read(text: Str) -> Conversion fails Unreadable | PastTheEnd | UnclearEndings {
  var reader = Reader {}
  for line in text.lines() { reader.read_line(line) }
  Conversion {
    marks: as_played(reader.symbols),
    omissions: Omission.all.filter(kind => reader.omissions.has(kind)),
  }
}

fn Reader.read_line(edit self, whole_line: Str) {
  // A blank line ends a tune whose notes have begun, and nothing after that adds to it.
  claim if whole_line.is_blank() and old @has_notes() { @has_ended }
  claim if old @has_ended { identical(self, old self) }

  line = whole_line.cut('%').0.trim()
  if @has_ended {
    if not line.is_empty() and not is_field(line) { fail PastTheEnd { near: line.first_bytes(20) } }
  } else if whole_line.is_blank() {
    @has_ended = @has_notes()
  } else if is_field(line) {
    @read_field(line)
  } else {
    @read_music(line)
  }
}

fn Reader.has_notes(self) -> Bool { @symbols.any(symbol => symbol is :notes(_, _)) }

// A line such as "G:|" or "G::" is a note and a repeat.
fn is_field(text: Str) -> Bool {
  text.bytes is ['A'..='Z' | 'w', ':', ..] and text.bytes.get(2) is not some('|' | ':')
}

fn Reader.read_field(edit self, field: Str) {
  value = field[2..].trim()
  match field[0] {
    'K' => {
      @key = Key.parse(value) else fail Unreadable { near: field }
      @is_in_header = false
    }
    'L' => @unit = whole_note * (ratio(value) else fail Unreadable { near: field })
    'M' => if ratio(value) is some(meter) and meter < 0.75 and @symbols.is_empty() {
      @meter_unit = whole_note / 16.0
    }

    // A second voice or a second tune mustn't be run on to the end of the first.
    'V' | 'X' if not @symbols.is_empty() => fail Unreadable { near: field }
    'V' => if omission.shifts_octave(value) { @omissions.add(:octave_shift) }

    // One letter only labels a part, and so does anything below the header.
    'P' => if @is_in_header and value.size > 1 { @omissions.add(:part_order) }
    else => return
  }
}

fn ratio(text: Str) -> F64? {
  (above, below) = text.cut('/')
  (try above.to_float()) / (try (try below).to_float())
}

fn Reader.read_music(edit self, line: Str) {
  if line.is_empty() { return }
  var scanner = scan.new(line)
  while not scanner.is_at_end() {
    if scanner.rest.bytes is ['(', '2' | '3', ..] {
      @read_tuplet(edit scanner)
    } else if read_between(edit scanner, "[K:", "]") is some(name) {
      @read_field("K:{name}")
    } else if scanner.eat("-") {
      @symbols.push(:tie)
    } else if read_bar(edit scanner) is some(signs) {
      @symbols.append(signs)
      @accidentals = Map()
    } else if read_sign(edit scanner) is some(sign) {
      for kind in omission.in_sign(sign) { @omissions.add(kind) }
    } else if not skip_ornament(edit scanner) {
      @read_sound(edit scanner)
    }
  }

  @symbols.push(:line_break)
}

fn Reader.read_tuplet(edit self, edit scanner: Scanner) {
  refusal = Unreadable { near: scanner.rest.first_bytes(12) }
  _ = scanner.eat("(")
  tuplet = if scanner.next() == '2' {
    Tuplet { notes_left: 2, stretch: 3.0 / 2.0 }
  } else {
    Tuplet { notes_left: 3, stretch: 2.0 / 3.0 }
  }

  // These colons aren't a repeat.
  _ = scanner.eat("::")
  if @tuplet.notes_left > 0 and @tuplet.stretch != tuplet.stretch { fail refusal }
  @tuplet = tuplet
}

// Each sign comes before any that it begins with.
const bar_signs: List<(Text, List<Symbol>)> = [
  (":||:", [:repeat_end, :repeat_start]),
  (":|:", [:repeat_end, :repeat_start]),
  ("::", [:repeat_end, :repeat_start]),
  (":|2", [:repeat_end, :second_ending]),
  (":|]", [:repeat_end]),
  (":|", [:repeat_end]),
  ("||:", [:repeat_start]),
  ("[|:", [:repeat_start]),
  ("|:", [:repeat_start]),
  ("|1", [:first_ending]),
  ("[1", [:first_ending]),
  ("||", [:double_bar]),
  ("[|", [:double_bar]),
  ("|]", [:double_bar]),
  ("|2", [:second_ending]),
  ("[2", [:second_ending]),
  ("|", [:bar]),
]

fn read_bar(edit scanner: Scanner) -> List<Symbol>? {
  for (sign, meaning) in bar_signs {
    if scanner.eat(sign) { return meaning }
  }

  none
}

// Reads an ornament's name, a guitar chord or some words for the player.
fn read_sign(edit scanner: Scanner) -> Text? {
  // A name comes between two of these. One by itself is an old way to break a line.
  if scanner.rest.strip_prefix("!") is some(inside)
      and inside.bytes.first_where(byte => after_ornament_name.has(byte)) == '!' {
    return read_between(edit scanner, "!", "!")
  }

  read_between(edit scanner, "\"", "\"")
}

fn skip_ornament(edit scanner: Scanner) -> Bool {
  read_between(edit scanner, "\{", "}") is not none
    or scanner.eat("!")
    or scanner.eat("(")
    or not scanner.eat_while(ignored).is_empty()
}

fn read_between(edit scanner: Scanner, open: Str, close: Str) -> Text? {
  if not (try scanner.rest.strip_prefix(open)).contains(close) { return none }
  _ = scanner.eat(open)
  inside: Text = scanner.eat_until_text(close)
  _ = scanner.eat(close)
  inside
}

fn Reader.read_sound(edit self, edit scanner: Scanner) {
  refusal = Unreadable { near: scanner.rest.first_bytes(12) }
  written = @read_chord(edit scanner) else fail refusal
  ticks = written.units * (@unit else @meter_unit) * @read_stretch(edit scanner)
  length = Length.of(ticks.round().to_int() else fail refusal) else fail refusal
  @symbols.push(
    if written.heads.is_empty() { :rest(length) } else { :notes(written.heads, length) }
  )
}

// What tuplets and dotted pairs, such as "A>B", do to the length of the note that was just read.
fn Reader.read_stretch(edit self, edit scanner: Scanner) -> F64 {
  dotted = read_dots(edit scanner)
  stretch = dotted * replace(edit @next_stretch, 2.0 - dotted)
  if @tuplet.notes_left == 0 { return stretch }
  @tuplet.notes_left -= 1
  stretch * @tuplet.stretch
}

fn read_dots(edit scanner: Scanner) -> F64 {
  if scanner.eat(">>") { return 1.75 }
  if scanner.eat("<<") { return 0.25 }
  if scanner.eat(">") { 1.5 } else if scanner.eat("<") { 0.5 } else { 1.0 }
}

fn Reader.read_chord(edit self, edit scanner: Scanner) -> Written? {
  if scanner.eat("z") {
    return Written { heads: [], units: read_units(edit scanner) }
  }

  if not scanner.eat("[") { return @read_note(edit scanner) }
  var chord = try @read_note(edit scanner)
  while not scanner.eat("]") { chord.heads.append((try @read_note(edit scanner)).heads) }
  chord.units *= read_units(edit scanner)
  chord
}

fn Reader.read_note(edit self, edit scanner: Scanner) -> Written? {
  sign = read_accidental(edit scanner)
  name = "{try scanner.next()}"
  letter = try Letter.from_name(name.lower_ascii())
  var octave = if name == letter.title { 4 } else { 5 }
  while scanner.eat("'") { octave += 1 }
  while scanner.eat(",") { octave -= 1 }

  if sign is some(written) { @accidentals[letter] = written }
  accidental = @accidentals.get(letter) else @key.accidental(letter)
  note = Note { letter, accidental, octave: try Octave.of(octave) }
  head = Head { note, has_accidental: sign is not none }
  Written { heads: [head], units: read_units(edit scanner) }
}

fn read_accidental(edit scanner: Scanner) -> Accidental? {
  if scanner.eat("^") { return :sharp }
  if scanner.eat("_") { return :flat }
  if scanner.eat("=") { :natural } else { none }
}

// Reads a length such as "3", "3/2" or "/", which is a half.
fn read_units(edit scanner: Scanner) -> F64 {
  var units = scanner.eat_while(digits).to_float() else 1.0
  while scanner.eat("/") { units /= (scanner.eat_while(digits).to_float() else 2.0) }
  units
}
