// The coach's own performance of a plan, on the same bellows that the learner uses.
import ./bellows { Arm, Hands, Motion, squeeze, valve_reeds }
import ./move { Cue, Move }
import ./plan { Plan }

// Holding the hands in one way for a while.
data Gesture { hands: Hands, milliseconds: Size, cue: Cue }

// `elapsed` is the time that has been spent on the gesture at `current`.
pub type Recital {
  gestures: List<Gesture>,
  current: Int = 0,
  elapsed: Int = 0,
  pub readonly motion: Motion,
}

// Returns none if there's nothing to play.
pub fn Recital.of(plan: Plan) -> Recital? {
  opening = (try plan.moves.first()).before
  var gestures = List<Gesture>()
  for index, move in plan.moves {
    if move.breath() is not none or move.chord.pause > 0 {
      gestures.push(silence_before(move, index))
    }

    cue = Cue { index, move, is_breath: false }
    gestures.push(Gesture {
      hands: move.hands(plan.loudness),
      milliseconds: move.chord.milliseconds,
      cue,
    })
  }

  Recital { gestures, motion: Motion.still(opening) }
}

// A breath is taken as quickly as it can be, and holds up the tune if the rest is too short for it.
fn silence_before(move: Move, index: Int) -> Gesture {
  is_breath = move.breath() is not none
  arm = Arm { toward: move.start, pressure: 100 }
  breath_time = (move.start - move.before).abs().ceil_div(valve_reeds * arm.pressure)
  Gesture {
    hands: Hands { is_valve_open: is_breath, arm },
    milliseconds: max(breath_time, move.chord.pause),
    cue: Cue { index, move, is_breath },
  }
}

// The cue is none once the tune is over.
pub fn Recital.cue(self) -> Cue? { @gestures.get(@current)?.cue }

pub fn Recital.hands(self) -> Hands { @gestures.get(@current)?.hands else Hands {} }

pub fn Recital.advance(edit self, milliseconds: Size) {
  var left: Int = milliseconds
  while left > 0 {
    gesture = @gestures.get(@current) else {
      @motion = Motion.still(@motion.to)
      return
    }

    if @elapsed == gesture.milliseconds {
      @current += 1
      @elapsed = 0
      continue
    }

    time = min(left, gesture.milliseconds - @elapsed)
    @motion = squeeze(@motion.to, gesture.hands, time)
    @elapsed += time
    left -= time
  }
}
