// The boxes that the page can be, and the two notes under each of their buttons.
import ./note { Pitch }

// `sign` says whether the bellows close or open.
pub table Direction | title: Str | arrow: Str | sign: Int {
  push              | "Push"     | "←"        | -1
  pull              | "Pull"     | "→"        | 1
}

pub fn Direction.opposite(self) -> Direction {
  if self == :push { :pull } else { :push }
}

// Each row of buttons lies along a row of the computer's keyboard.
pub table Row | keys: Str {
  outer       | "QWERTYUIOP["
  inner       | "ASDFGHJKL;"
  bass        | "ZXCV"
}

// The treble row that a learner wants to keep to.
pub table RowChoice | title: Str {
  any_row           | "Any row"
  outer             | "Outer"
  inner             | "Inner"
}

pub table RowChoice.includes(self, row: Row) -> Bool {
  :outer | :inner => false
  :inner | :outer => false
  _      | _      => true
}

pub fn is_key(cap: Str) -> Bool { cap.size == 1 and Row.all.any(row => row.keys.has(cap[0])) }

// `place` counts from the low end of the row.
pub data Button { row: Row, place: Int, push: Pitch, pull: Pitch } where 0 <= place < row.keys.size

pub fn Button.pitch(self, direction: Direction) -> Pitch {
  match direction {
    :push => @push
    :pull => @pull
  }
}

// The key that presses this button, as a QWERTY keyboard labels it.
pub fn Button.cap(self) -> Text {
  claim never panics
  claim is_key(result)

  @row.keys[@place..@place + 1]
}

pub table Tuning | title: Str  | about: Str {
  g_c            | "G/C"       | "The French and German two-row"
  d_g            | "D/G"       | "The English two-row"
  b_c            | "B/C"       | "The Irish two-row, with sharps and flats"
  one_row        | "One-row C" | "The Cajun box, with few choices of button"
}

pub fn Tuning.buttons(self) -> List<Button> {
  match self {
    :g_c =>
      treble(:outer, 55) + treble(:inner, 60) + basses([(36, 43), (43, 38), (41, 41), (40, 45)])
    :d_g =>
      treble(:outer, 62) + treble(:inner, 67) + basses([(43, 38), (38, 45), (36, 36), (47, 40)])
    :b_c =>
      treble(:outer, 59) + treble(:inner, 60) + basses([(36, 43), (43, 38), (38, 41), (40, 45)])
    :one_row => treble(:inner, 60) + basses([(36, 43)])
  }
}

// Every treble row has this pattern, in semitones from its key note, which is on the third button.
// Pushing gives the key's own chord, and pulling gives the rest of its scale.
const row_pattern: List<(Int, Int)> = [
  (-8, -5), (-5, -1), (0, 2), (4, 5), (7, 9), (12, 11), (16, 14), (19, 17), (24, 21), (28, 23),
  (31, 26),
]

fn treble(row: Row, key_note: Pitch) -> List<Button> {
  List.filled_by(row.keys.size, place => {
    (push, pull) = row_pattern[place]
    Button { row, place, push: key_note + push, pull: key_note + pull }
  })
}

fn basses(pairs: [(Pitch, Pitch)]) -> List<Button> {
  List.filled_by(pairs.size, place => {
    (push, pull) = pairs[place]
    Button { row: :bass, place, push, pull }
  })
}
