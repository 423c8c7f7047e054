// What the learner is holding down, and with what.
import ./bellows { Arm, Hands, Loudness, end_of_travel }
import ./tuning { Button, Direction, Row }

pub type Control = button(cap: Text) | valve | arm(direction: Direction)

// A mouse can't hold a button and drag the bellows at once, so its click latches a control down.
pub type Holder = key | pointer(id: Int) | latch

data Hold { control: Control, holder: Holder }

// A control stays down until everything that holds it has let go.
pub type Controls { holds: List<Hold> }

pub fn Controls.new() -> Controls { Controls { holds: [] } }

// `code` is the browser's name for a key's position, so the rows are the same in any layout.
pub fn Control.for_key(code: Str) -> Control? {
  match code {
    "Space" => :valve
    "ArrowLeft" => :arm(:push)
    "ArrowRight" => :arm(:pull)
    "BracketLeft" => :button("[")
    "Semicolon" => :button(";")
    else => {
      cap = try code.strip_prefix("Key")
      if Row.all.any(row => row.keys.contains(cap)) { :button(cap) } else { none }
    }
  }
}

pub fn Controls.is_down(self, control: Control) -> Bool {
  @holds.any(hold => hold.control == control)
}

pub fn Controls.press(edit self, control: Control, holder: Holder) {
  hold = Hold { control, holder }
  if not @holds.has(hold) { @holds.push(hold) }
}

pub fn Controls.release(edit self, control: Control, holder: Holder) {
  @holds.retain(hold => hold != Hold { control, holder })
}

pub fn Controls.release_all(edit self, holder: Holder) {
  @holds.retain(hold => hold.holder != holder)
}

pub fn Controls.toggle_latch(edit self, control: Control) {
  if @holds.has(Hold { control, holder: :latch }) {
    @release(control, :latch)
  } else {
    @press(control, :latch)
  }
}

// If both directions are held, the newer wins, so that one can roll from key to key.
pub fn Controls.direction(self) -> Direction? {
  for hold in reverse @holds {
    if hold.control is :arm(direction) { return direction }
  }

  none
}

// The arrow keys press steadily, at the stated loudness.
pub fn Controls.hands(self, box: [Button], loudness: Loudness) -> Hands {
  arm = @direction().map(way => Arm { toward: end_of_travel(way), pressure: loudness.pressure })
  Hands {
    buttons: box.filter(button => @is_down(:button(button.cap()))),
    is_valve_open: @is_down(:valve),
    arm: arm else Arm {},
  }
}
