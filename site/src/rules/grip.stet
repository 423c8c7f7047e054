// The ways to finger one chord.
import ./note { Pitch }
import ./tuning { Button, Direction, Row }

pub data Grip { direction: Direction, buttons: List<Button> }

// Whether the grip gives exactly these pitches, on buttons that the box has.
pub spec fn gives(grip: Grip, box: [Button], pitches: [Pitch]) -> Bool {
  grip.buttons.size == pitches.size and every i, button in grip.buttons {
    box.has(button) and button.pitch(grip.direction) == pitches[i]
  }
}

pub fn has_pitch(box: [Button], pitch: Pitch, direction: Direction) -> Bool {
  box.any(button => button.pitch(direction) == pitch)
}

// The notes of a chord all have to be found in one direction.
pub fn can_finger(box: [Button], pitches: [Pitch]) -> Bool {
  pitches.all(pitch => has_pitch(box, pitch, :push))
    or pitches.all(pitch => has_pitch(box, pitch, :pull))
}

// The grips that are worth considering, which are those that keep to one row as far as they can.
pub fn grips_for(box: [Button], pitches: [Pitch]) -> List<Grip> {
  claim every grip in result { gives(grip, box, pitches) }
  claim result.is_empty() == not can_finger(box, pitches)

  var grips = List<Grip>()
  for direction in [Direction.push, Direction.pull] {
    inner = grip_favoring(:inner, box, pitches, direction) else continue
    outer = grip_favoring(:outer, box, pitches, direction) else continue
    grips.push(inner)
    if outer != inner { grips.push(outer) }
  }

  grips
}

fn grip_favoring(row: Row, box: [Button], pitches: [Pitch], direction: Direction) -> Grip? {
  claim (result is not none) == pitches.all(pitch => has_pitch(box, pitch, direction))
  claim if result is some(grip) { gives(grip, box, pitches) }

  var buttons = List<Button>()
  for pitch in pitches {
    anywhere = try box.first_where(button => button.pitch(direction) == pitch)
    in_row = box.first_where(button => button.pitch(direction) == pitch and button.row == row)
    buttons.push(in_row else anywhere)
  }

  Grip { direction, buttons }
}

pub fn Grip.caps(self) -> Text { @buttons.map(button => button.cap()).join(" ") }
