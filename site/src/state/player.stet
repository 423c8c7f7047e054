// The instrument as it's played, from frame to frame.
import ../rules/bellows { Motion, squeeze, travel }
import ../rules/controls { Control }
import ../rules/cue { Cue }
import ../rules/lesson { Lesson }
import ../rules/move { Move }
import ../rules/recital { Recital }
import ../rules/shown { ShownMove, as_planned }
import ../rules/tuning { Button }
import ./book
import ./input
import ./speaker

// A frame that's later than this counts as this long, so that a stalled page doesn't lurch.
const longest_frame = 100

pub type Mode = free | listening(recital: Recital) | practicing(lesson: Lesson)

pub var mode = Mode.free
pub var motion = Motion.still(travel / 2)

pub live cue: Cue? = match @mode {
  :free => none
  :listening(recital) => recital.cue()
  :practicing(lesson) => lesson.cue()
}

// This is apart from `shown`, so that Listen doesn't work it out again at every frame.
live planned = as_planned(book.fingering?.moves else [])

// The plan, with any changes that the coach has made to it during a practice.
pub live shown: List<ShownMove> = if @mode is :practicing(lesson) {
  lesson.shown()
} else {
  @planned
}

pub fn moves() -> List<Move> { @shown.map(it => it.move) }

pub live percent_played = if @mode is :practicing(lesson) { lesson.percent_played() } else { 0 }

live lit: List<Control> = @cue?.controls() else []

pub live hands = if @mode is :listening(recital) {
  recital.hands()
} else {
  input.hands(@motion.to)
}

// The buttons that are keeping a repeated chord from counting, which needn't be the lit ones.
pub live held_over: List<Button> = match @mode {
  :practicing(lesson) if lesson.is_held_over() => @hands.buttons
  else => []
}

pub fn is_lit(control: Control) -> Bool { @lit.has(control) }

pub fn is_down(control: Control) -> Bool {
  match control {
    :button(cap) => @hands.buttons.any(button => button.cap() == cap)
    :valve => @hands.is_valve_open
    :arm(direction) => input.held.is_down(control) or @motion.direction() == direction
  }
}

pub fn listen() {
  plan = book.fingering else return
  recital = Recital.of(plan) else return
  input.let_go()
  @motion = recital.motion
  @mode = :listening(recital)
}

pub fn practice(first: Size) {
  plan = book.fingering else return
  move = plan.moves.get(first) else return
  input.let_go()
  @motion = Motion.still(move.before)
  @mode = :practicing(Lesson(plan, first))
}

pub fn stop() { @mode = :free }

task stop_when_the_plan_changes {
  restart on book.fingering

  stop()
}

task play {
  var last_frame = await Window.next_frame()
  loop {
    now = await Window.next_frame()
    elapsed = (now.round() - last_frame.round()).to_int_clamped(0, longest_frame)
    last_frame = now

    // Two frames can have the same time, which doesn't mean that the bellows have stopped.
    if elapsed > 0 { advance(elapsed) }
  }
}

fn advance(milliseconds: Size) {
  if edit @mode is :listening(recital) {
    if speaker.is_starting { return }
    recital.advance(milliseconds)
    @motion = recital.motion
    if recital.cue() is none { stop() }
    return
  }

  @motion = squeeze(@motion.to, @hands, milliseconds)
  if edit @mode is :practicing(lesson) { lesson.hear(@motion, milliseconds) }
}

// A hidden tab gets no frames, so its last note would sound for ever.
task fall_silent_when_hidden {
  loop {
    await Window.wait_for(["visibilitychange"])
    input.let_go()
    @motion = Motion.still(@motion.to)
  }
}
