// The ways to finger one chord.
import ./note { Pitch }
import ./pin { Pin }
import ./tuning { Button, Direction, Row, RowChoice }

pub data Grip { direction: Direction, buttons: List<Button> }

// Whether the grip gives exactly these pitches, on buttons that the box has.
pub spec fn gives(grip: Grip, box: [Button], pitches: [Pitch]) -> Bool {
  grip.buttons.size == pitches.size and every i, button in grip.buttons {
    box.has(button) and button.pitch(grip.direction) == pitches[i]
  }
}

pub fn has_pitch(box: [Button], pitch: Pitch, direction: Direction) -> Bool {
  box.any(button => button.pitch(direction) == pitch)
}

// The notes of a chord all have to be found in one direction.
pub fn can_finger(box: [Button], pitches: [Pitch]) -> Bool {
  pitches.all(pitch => has_pitch(box, pitch, :push))
    or pitches.all(pitch => has_pitch(box, pitch, :pull))
}

// The grips that are worth considering, which are those that keep to one row as far as they can.
pub fn grips_for(box: [Button], pitches: [Pitch]) -> List<Grip> {
  claim every grip in result { gives(grip, box, pitches) }
  claim result.is_empty() == not can_finger(box, pitches)
  claim every way: Direction {
    result.any(grip => grip.direction == way) == pitches.all(pitch => has_pitch(box, pitch, way))
  }

  var grips = List<Grip>()
  for direction in [Direction.push, Direction.pull] {
    inner = grip_favoring(:inner, box, pitches, direction) else continue
    outer = grip_favoring(:outer, box, pitches, direction) else continue
    grips.push(inner)
    if outer != inner { grips.push(outer) }
  }

  grips
}

fn grip_favoring(row: Row, box: [Button], pitches: [Pitch], direction: Direction) -> Grip? {
  claim (result is not none) == pitches.all(pitch => has_pitch(box, pitch, direction))
  claim if result is some(grip) { gives(grip, box, pitches) and grip.direction == direction }

  var buttons = List<Button>()
  for pitch in pitches {
    anywhere = try box.first_where(button => button.pitch(direction) == pitch)
    in_row = box.first_where(button => button.pitch(direction) == pitch and button.row == row)
    buttons.push(in_row else anywhere)
  }

  Grip { direction, buttons }
}

// Whether the grip goes in the pin's direction, and is on its keys if it has any.
pub spec fn obeys(grip: Grip, pin: Pin?) -> Bool {
  pinned = pin else return true
  grip.direction == pinned.direction
    and (pinned.keys.is_empty()
      or every i, button in grip.buttons { pinned.keys.get(i) == button.cap() })
}

pub fn can_finger_as(box: [Button], pitches: [Pitch], pin: Pin?) -> Bool {
  claim if result { can_finger(box, pitches) }

  pinned = pin else return can_finger(box, pitches)
  pinned_buttons(box, pitches, pinned) is not none
}

// Whether the grip is on just the chosen row and the basses, if they can give its chord as pinned.
pub spec fn keeps_to(
  row: RowChoice,
  grip: Grip,
  box: [Button],
  pitches: [Pitch],
  pin: Pin?,
) -> Bool {
  if can_finger_as(buttons_on(row, box), pitches, pin) {
    every button in grip.buttons { row.includes(button.row) }
  }
}

// The grips that the coach may choose from.
pub fn allowed_grips(box: [Button], pitches: [Pitch], pin: Pin?, row: RowChoice) -> List<Grip> {
  claim every grip in result {
    gives(grip, box, pitches) and obeys(grip, pin) and keeps_to(row, grip, box, pitches, pin)
  }

  // The row never takes away a chord's last grip.
  claim result.is_empty() == not can_finger_as(box, pitches, pin)

  // No direction is left out that the pin and the row would allow.
  claim every other: Grip {
    if gives(other, box, pitches)
        and obeys(other, pin)
        and keeps_to(row, other, box, pitches, pin) {
      any grip in result { grip.direction == other.direction }
    }
  }

  // With nothing chosen, the coach has its usual choice.
  claim if pin is none and row == :any_row { result == grips_for(box, pitches) }

  on_row = pinned_grips(buttons_on(row, box), pitches, pin)
  if on_row.is_empty() { pinned_grips(box, pitches, pin) } else { on_row }
}

fn buttons_on(row: RowChoice, box: [Button]) -> List<Button> {
  claim every button: Button {
    result.has(button)
      == (box.has(button) and match row {
        :any_row => true
        :outer => button.row is :outer | :bass
        :inner => button.row is :inner | :bass
      })
  }

  claim if row == :any_row { result == box }

  box.filter(button => row.includes(button.row))
}

fn pinned_grips(box: [Button], pitches: [Pitch], pin: Pin?) -> List<Grip> {
  claim every grip in result { gives(grip, box, pitches) and obeys(grip, pin) }
  claim result.is_empty() == not can_finger_as(box, pitches, pin)
  claim if pin is none { result == grips_for(box, pitches) }
  claim every other: Grip {
    if gives(other, box, pitches) and obeys(other, pin) {
      any grip in result { grip.direction == other.direction }
    }
  }

  pinned = pin else return grips_for(box, pitches)
  buttons = pinned_buttons(box, pitches, pinned) else return []
  if not pinned.keys.is_empty() { return [Grip { direction: pinned.direction, buttons }] }
  grips_for(box, pitches).filter(grip => grip.direction == pinned.direction)
}

fn pinned_buttons(box: [Button], pitches: [Pitch], pin: Pin) -> List<Button>? {
  claim (result is not none) == every i, pitch in pitches {
    any button in box {
      button.pitch(pin.direction) == pitch and pin.admits(i, button)
    }
  }

  claim if result is some(found) {
    found.size == pitches.size and every i, button in found {
      box.has(button) and button.pitch(pin.direction) == pitches[i] and pin.admits(i, button)
    }
  }

  var buttons = List<Button>()
  for i, pitch in pitches {
    buttons.push(try box.first_where(it => it.pitch(pin.direction) == pitch and pin.admits(i, it)))
  }

  buttons
}

pub fn Grip.caps(self) -> Text { @buttons.map(button => button.cap()).join(" ") }

// The pin that allows this grip and no other.
pub fn Grip.pin(self) -> Pin {
  Pin { direction: @direction, keys: @buttons.map(button => button.cap()) }
}

// A grip's own pin fits the box, and leaves the coach no other direction or keys.
pub proof fn a_kept_grip_stays(kept: Grip, later: Grip, box: [Button], pitches: [Pitch]) {
  require gives(kept, box, pitches)

  claim can_finger_as(box, pitches, kept.pin())
  claim if gives(later, box, pitches) and obeys(later, kept.pin()) {
    later.direction == kept.direction
      and every i, button in later.buttons { button.cap() == kept.buttons[i].cap() }
  }
}
