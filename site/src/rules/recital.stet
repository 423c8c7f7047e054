// The coach's own performance of a plan, on the same bellows that the learner uses.
import ./bellows { Arm, Hands, Motion, Position, end_of_travel, squeeze, valve_reeds }
import ./cue { Cue }
import ./move { Move }
import ./plan { Plan }

// Holding the hands in one way for a while.
data Gesture { hands: Hands, milliseconds: Size, cue: Cue }

// A gesture is either a move's chord, or the silence before it.
spec fn Gesture.is_chord(self) -> Bool { not @hands.buttons.is_empty() }

spec fn Gesture.from(self) -> Position {
  if @is_chord() { @cue.move.start } else { @cue.move.before }
}

spec fn Gesture.to(self) -> Position {
  if @is_chord() { @cue.move.end } else { @cue.move.start }
}

// The travel that it uses in a millisecond.
spec fn Gesture.speed(self) -> Int {
  (@hands.buttons.size + (if @hands.is_valve_open { valve_reeds } else { 0 })) * @hands.arm.pressure
}

spec fn Gesture.position_after(self, time: Int) -> Int {
  max(@from() - @speed() * time, min(@to(), @from() + @speed() * time))
}

// Whether the gesture gets the bellows to where the plan says in its time. A chord has to keep them
// moving to its last moment, in the direction that gives its notes.
spec fn Gesture.follows_plan(self) -> Bool {
  if not @is_chord() {
    return @hands.arm.toward == @to() and @position_after(@milliseconds) == @to()
  }

  direction = @cue.move.grip.direction
  not @cue.is_breath
    and @speed() > 0
    and @hands.arm.toward == end_of_travel(direction)
    and @hands.buttons.map(button => button.pitch(direction)) == @cue.move.chord.pitches()
    and @to() == @from() + direction.sign * @speed() * @milliseconds
}

// `elapsed` is the time that has been spent on the gesture at `current`.
pub type Recital {
  gestures: List<Gesture>,
  current: Int = 0,
  elapsed: Int = 0,
  pub readonly motion: Motion,
}
  claim every gesture in @gestures { gesture.follows_plan() }
  // Each gesture finds the bellows where the one before left them.
  claim every i in 1..@gestures.size { @gestures[i].from() == @gestures[i - 1].to() }
  claim 0 <= @current <= @gestures.size
  // However time was cut into frames, the bellows are where one unbroken gesture would have them.
  claim match @gestures.get(@current) {
    some(gesture) =>
      0 <= @elapsed <= gesture.milliseconds and @motion.to == gesture.position_after(@elapsed)
    none => @elapsed == 0
  }

// Returns none if there's nothing to play.
pub fn Recital.of(plan: Plan) -> Recital? {
  claim (result is none) == plan.moves.is_empty()
  claim if result is some(recital) {
    recital.current == 0
      and recital.elapsed == 0
      and recital.motion == Motion.still(plan.moves[0].before)
  }

  // It plays every move in order, each for its whole length and at the plan's loudness.
  claim if result is some(recital) {
    recital.gestures.filter(it => it.is_chord()).map(it => it.cue.move) == plan.moves
      and every gesture in recital.gestures { gesture.belongs_to(plan) }
  }

  claim if result is some(recital) { keeps_rests(recital.gestures) }

  opening = (try plan.moves.first()).before
  var gestures = List<Gesture>()
  for index, move in plan.moves {
    invariant every gesture in gestures { gesture.follows_plan() }
    invariant every gesture in gestures { gesture.belongs_to(plan) }
    invariant every i in 1..gestures.size { gestures[i].from() == gestures[i - 1].to() }
    invariant gestures.filter(it => it.is_chord()).map(it => it.cue.move) == plan.moves[..index]
    invariant keeps_rests(gestures)
    invariant if gestures.last() is some(last) {
      index > 0 and last.to() == plan.moves[index - 1].end
    }

    if move.breath() is not none or move.chord.pause > 0 {
      gestures.push(silence_before(move, index))
    }

    cue = Cue { index, move, is_breath: false }
    gestures.push(Gesture {
      hands: move.hands(plan.loudness),
      milliseconds: move.chord.milliseconds,
      cue,
    })
  }

  Recital { gestures, motion: Motion.still(opening) }
}

// A silence lasts for its rest, and a breath can stretch that to half a second.
spec fn Gesture.belongs_to(self, plan: Plan) -> Bool {
  chord = @cue.move.chord
  plan.moves.get(@cue.index) == @cue.move
    and if @is_chord() {
      @milliseconds == chord.milliseconds
        and @hands.arm.pressure == plan.loudness.pressure
        and @hands.buttons == @cue.move.grip.buttons
    } else {
      @cue.is_breath == (@from() != @to())
        and chord.pause <= @milliseconds <= max(chord.pause, if @cue.is_breath { 500 } else { 0 })
    }
}

// Whether each silence leads to its own chord, and each chord that follows a rest has a silence.
spec fn keeps_rests(gestures: [Gesture]) -> Bool {
  every i, gesture in gestures {
    if gesture.is_chord() {
      gesture.cue.move.chord.pause <= 0 or (i > 0 and not gestures[i - 1].is_chord())
    } else {
      gestures.get(i + 1) is some(next) and next.is_chord() and next.cue.index == gesture.cue.index
    }
  }
}

// A breath is taken as quickly as it can be, and holds up the tune if the rest is too short for it.
fn silence_before(move: Move, index: Int) -> Gesture {
  // It's silent, and gets the bellows to where the chord starts.
  claim squeeze(move.before, result.hands, result.milliseconds).sound.pitches.is_empty()
  claim squeeze(move.before, result.hands, result.milliseconds).to == move.start

  is_breath = move.breath() is not none
  arm = Arm { toward: move.start, pressure: 100 }
  breath_time = (move.start - move.before).abs().ceil_div(valve_reeds * arm.pressure)
  Gesture {
    hands: Hands { is_valve_open: is_breath, arm },
    milliseconds: max(breath_time, move.chord.pause),
    cue: Cue { index, move, is_breath },
  }
}

// The cue is none once the tune is over.
pub fn Recital.cue(self) -> Cue? { @gestures.get(@current)?.cue }

pub fn Recital.hands(self) -> Hands { @gestures.get(@current)?.hands else Hands {} }

spec fn Recital.time_left(self) -> Int {
  @gestures[@current..].sum(gesture => gesture.milliseconds) - @elapsed
}

spec fn Recital.sounds_as_planned(self) -> Bool {
  if @gestures.get(@current) is some(due) and due.is_chord() {
    @motion.sound.pitches == due.cue.move.chord.pitches()
      and @motion.sound.pressure == due.hands.arm.pressure
  } else {
    @motion.sound.pitches.is_empty()
  }
}

pub fn Recital.advance(edit self, milliseconds: Size) {
  // It keeps time, and ends when its time is up.
  claim @gestures == old @gestures
  claim @time_left() == max(old @time_left() - milliseconds, 0)
  claim if milliseconds > 0 { (@cue() is none) == (milliseconds > old @time_left()) }

  // What sounds at the end of a frame is the chord that's due then, or else nothing.
  claim if milliseconds > 0 { @sounds_as_planned() }

  // The listener never hears anything but the lit chord.
  claim if milliseconds > 0 and not @motion.sound.pitches.is_empty() {
    @cue() is some(cue) and not cue.is_breath and @motion.sound.pitches == cue.move.chord.pitches()
  }

  var left: Int = milliseconds
  while left > 0 {
    invariant @gestures == old @gestures and 0 <= left <= milliseconds
    invariant @time_left() == old @time_left() - (milliseconds - left)
    invariant if left == 0 and milliseconds > 0 {
      @current < @gestures.size and @sounds_as_planned()
    }

    gesture = @gestures.get(@current) else {
      @motion = Motion.still(@motion.to)
      return
    }

    if @elapsed == gesture.milliseconds {
      @current += 1
      @elapsed = 0
      continue
    }

    time = min(left, gesture.milliseconds - @elapsed)
    @motion = squeeze(@motion.to, gesture.hands, time)
    @elapsed += time
    left -= time
  }
}
