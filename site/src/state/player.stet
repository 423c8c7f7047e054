// The instrument as it's played, from frame to frame.
import ../rules/bellows { Motion, squeeze, travel }
import ../rules/controls { Control }
import ../rules/move { Cue }
import ../rules/recital { Recital }
import ./book
import ./input

// A frame that's later than this counts as this long, so that a stalled page doesn't lurch.
const longest_frame = 100

pub type Mode = free | listening(recital: Recital)

pub var mode = Mode.free
pub var motion = Motion.still(travel / 2)

pub live cue: Cue? = match @mode {
  :free => none
  :listening(recital) => recital.cue()
}

live lit: List<Control> = @cue?.controls() else []
live hands = if @mode is :listening(recital) { recital.hands() } else { input.hands(@motion.to) }

pub fn is_lit(control: Control) -> Bool { @lit.has(control) }

pub fn is_down(control: Control) -> Bool {
  match control {
    :button(cap) => @hands.buttons.any(button => button.cap() == cap)
    :valve => @hands.is_valve_open
    :arm(direction) => input.held.is_down(control) or @motion.direction() == direction
  }
}

pub fn listen() {
  plan = book.fingering else return
  recital = Recital.of(plan) else return
  input.let_go()
  @motion = recital.motion
  @mode = :listening(recital)
}

pub fn stop() { @mode = :free }

task stop_when_the_plan_changes {
  restart on book.fingering

  stop()
}

task play {
  var last_frame = await Window.next_frame()
  loop {
    now = await Window.next_frame()
    elapsed = (now.round() - last_frame.round()).to_int_clamped(0, longest_frame)
    last_frame = now

    // Two frames can have the same time, which doesn't mean that the bellows have stopped.
    if elapsed > 0 { advance(elapsed) }
  }
}

fn advance(milliseconds: Size) {
  if edit @mode is :listening(recital) {
    recital.advance(milliseconds)
    @motion = recital.motion
    if recital.cue() is none { stop() }
  } else {
    @motion = squeeze(@motion.to, @hands, milliseconds)
  }
}

// A hidden tab gets no frames, so its last note would sound for ever.
task fall_silent_when_hidden {
  loop {
    await Window.wait_for(["visibilitychange"])
    input.let_go()
    @motion = Motion.still(@motion.to)
  }
}
