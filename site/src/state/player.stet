// The instrument as it's played, from frame to frame.
import ../rules/bellows { Motion, squeeze, travel }
import ./input

// A frame that's later than this counts as this long, so that a stalled page doesn't lurch.
const longest_frame = 100

pub var motion = Motion.still(travel / 2)

task play {
  var last_frame = await Window.next_frame()
  loop {
    now = await Window.next_frame()
    elapsed = (now.round() - last_frame.round()).to_int_clamped(0, longest_frame)
    last_frame = now

    // Two frames can have the same time, which doesn't mean that the bellows have stopped.
    if elapsed > 0 { advance(elapsed) }
  }
}

fn advance(milliseconds: Size) {
  @motion = squeeze(@motion.to, input.hands(@motion.to), milliseconds)
}

// A hidden tab gets no frames, so its last note would sound for ever.
task fall_silent_when_hidden {
  loop {
    await Window.wait_for(["visibilitychange"])
    input.let_go()
    @motion = Motion.still(@motion.to)
  }
}
