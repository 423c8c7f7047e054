// What's lit, in Listen and in Practice.
import ./controls { Control }
import ./move { Move }
import ./tuning { Direction }

// The part of a fingering that's lit, which is either a move's breath or its chord.
pub data Cue { index: Int, move: Move, is_breath: Bool }

pub fn Cue.direction(self) -> Direction {
  if @is_breath and @move.breath() is some(breath) {
    breath.direction()
  } else {
    @move.grip.direction
  }
}

pub fn Cue.controls(self) -> List<Control> {
  // A chord lights just its own buttons and direction. A breath lights the valve, and no button.
  claim every control: Control {
    result.has(control) == match control {
      :button(cap) => not @is_breath and @move.grip.buttons.any(button => button.cap() == cap)
      :valve => @is_breath
      :arm(way) => way == if @is_breath { @direction() } else { @move.grip.direction }
    }
  }

  var controls: List<Control> = [:arm(@direction())]
  if @is_breath {
    controls.push(:valve)
  } else {
    for button in @move.grip.buttons { controls.push(:button(button.cap())) }
  }

  controls
}
