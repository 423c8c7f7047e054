// What the learner is holding down, and with what.
import ./bellows { Arm, Hands, Loudness, end_of_travel, travel }
import ./tuning { Button, Direction, is_key }

pub type Control = button(cap: Text) | valve | arm(direction: Direction)

// A mouse can't hold a button and drag the bellows at once, so its click latches a control down.
pub type Holder = key | pointer(id: Int) | latch

data Hold { control: Control, holder: Holder }

// A control stays down until everything that holds it has let go.
pub type Controls { holds: List<Hold> }

pub fn Controls.new() -> Controls {
  claim result.holds.is_empty()

  Controls { holds: [] }
}

// `code` is the browser's name for a key's position, so the rows are the same in any layout.
pub fn Control.for_key(code: Str) -> Control? {
  match code {
    "Space" => :valve
    "ArrowLeft" => :arm(:push)
    "ArrowRight" => :arm(:pull)
    "BracketLeft" => :button("[")
    "Semicolon" => :button(";")
    else => {
      cap = try code.strip_prefix("Key")
      if is_key(cap) { :button(cap) } else { none }
    }
  }
}

pub fn Controls.is_down(self, control: Control) -> Bool {
  claim result == any holder: Holder { @holds.has(Hold { control, holder }) }

  @holds.any(hold => hold.control == control)
}

pub fn Controls.press(edit self, control: Control, holder: Holder) {
  // A key that repeats keeps its place, and anything else becomes the newest hold.
  spec pressed = Hold { control, holder }
  claim @holds == if old @holds.has(pressed) { old @holds } else { old @holds + [pressed] }

  hold = Hold { control, holder }
  if not @holds.has(hold) { @holds.push(hold) }
}

pub fn Controls.release(edit self, control: Control, holder: Holder) {
  claim every hold: Hold {
    @holds.has(hold)
      == (old @holds.has(hold) and not (hold.control == control and hold.holder == holder))
  }

  @holds.retain(hold => hold != Hold { control, holder })
}

pub fn Controls.release_all(edit self, holder: Holder) {
  claim every hold: Hold {
    @holds.has(hold) == (old @holds.has(hold) and hold.holder != holder)
  }

  @holds.retain(hold => hold.holder != holder)
}

pub fn Controls.toggle_latch(edit self, control: Control) {
  // That latch changes, and nothing else does.
  claim every hold: Hold {
    (@holds.has(hold) != old @holds.has(hold))
      == (hold.control == control and hold.holder == :latch)
  }

  if @holds.has(Hold { control, holder: :latch }) {
    @release(control, :latch)
  } else {
    @press(control, :latch)
  }
}

// If both directions are held, the newer wins, so that one can roll from key to key.
pub fn Controls.direction(self) -> Direction? {
  claim match result {
    none => not @is_down(:arm(:push)) and not @is_down(:arm(:pull))
    some(way) => @holds.last_where(hold => hold.control is :arm(_))?.control == :arm(way)
  }

  for hold in reverse @holds {
    if hold.control is :arm(direction) { return direction }
  }

  none
}

// The arrow keys press steadily, at the stated loudness.
pub fn Controls.hands(self, box: [Button], loudness: Loudness) -> Hands {
  // The buttons are just those that are held, and one that's held twice still counts once.
  claim every button in result.buttons { box.has(button) }
  claim every button in box {
    result.buttons.count_of(button)
      == if @is_down(:button(button.cap())) { box.count_of(button) } else { 0 }
  }

  claim result.is_valve_open == @is_down(:valve)
  claim match @direction() {
    none => result.arm.pressure == 0
    some(:push) => result.arm == Arm { toward: 0, pressure: loudness.pressure }
    some(:pull) => result.arm == Arm { toward: travel, pressure: loudness.pressure }
  }

  arm = @direction().map(way => Arm { toward: end_of_travel(way), pressure: loudness.pressure })
  Hands {
    buttons: box.filter(button => @is_down(:button(button.cap()))),
    is_valve_open: @is_down(:valve),
    arm: arm else Arm {},
  }
}
