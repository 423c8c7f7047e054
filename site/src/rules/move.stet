// One move of a fingering, which is a chord, its buttons, and the stretch of travel that it uses.
import ./bellows {
  Arm, Breath, Hands, Loudness, Position, direction_between, end_of_travel, room, squeeze,
}
import ./controls { Control }
import ./grip { Grip }
import ./obstacle { air_for }
import ./tune { Chord }
import ./tuning { Button, Direction }

// The air valve takes the bellows from `before` to `start`, which players call a breath. Usually
// the two are the same, and there's no breath. The chord then takes the bellows to `end`.
pub data Move { chord: Chord, grip: Grip, before: Position, start: Position, end: Position }

// The chord begins at `wanted` if it has room there, and otherwise with the whole travel ahead.
pub fn Move.new(
  chord: Chord,
  grip: Grip,
  loudness: Loudness,
  before: Position,
  wanted: Position,
) -> Move {
  air = air_for(chord, loudness)
  has_room = air <= room(wanted, grip.direction)
  start = if has_room { wanted } else { end_of_travel(grip.direction.opposite()) }
  Move { chord, grip, before, start, end: start + grip.direction.sign * air }
}

pub fn Move.breath(self) -> Direction? { direction_between(@before, @start) }

// Nothing here stops the bellows at `end`. They get there because the chord's time is up.
pub fn Move.hands(self, loudness: Loudness) -> Hands {
  arm = Arm { toward: end_of_travel(@grip.direction), pressure: loudness.pressure }
  Hands { buttons: @grip.buttons, arm }
}

// Whether making this move on the instrument itself plays its chord, as loudly and for as long as
// it should. The bellows stop short of the whole distance if they run out of travel.
pub spec fn is_faithful(move: Move, box: [Button], loudness: Loudness) -> Bool {
  motion = squeeze(move.start, move.hands(loudness), move.chord.milliseconds)
  whole_distance = move.grip.buttons.size * loudness.pressure * move.chord.milliseconds
  move.grip.buttons.all(button => box.has(button))
    and motion.sound.pitches == move.chord.pitches()
    and motion.sound.pressure == loudness.pressure
    and motion.to == move.end
    and (motion.to - move.start).abs() == whole_distance
}

pub fn Move.breaks_slur(self) -> Bool { @chord.slur == :continues and @breath() is not none }

pub fn breaths_in_slurs(moves: [Move]) -> Int { moves.count(move => move.breaks_slur()) }

// How often the bellows turn round between one chord and the next.
pub fn reversals(moves: [Move]) -> Int {
  var count = 0
  for i in 1..moves.size {
    if moves[i].grip.direction != moves[i - 1].grip.direction { count += 1 }
  }

  count
}

// A move as the chart has it. Its breath is the one that's planned, or in a practice, the one that
// was taken.
pub data ShownMove { move: Move, breath: Breath? }

pub fn as_planned(moves: [Move]) -> List<ShownMove> {
  moves.map(move => ShownMove { move, breath: Breath.between(move.before, move.start) })
}

pub fn breaths(moves: [ShownMove]) -> Int { moves.count(shown => shown.breath is not none) }

// The part of a fingering that's lit, which is either a move's breath or its chord.
pub data Cue { index: Int, move: Move, is_breath: Bool }

pub fn Cue.direction(self) -> Direction {
  if @is_breath and @move.breath() is some(direction) { direction } else { @move.grip.direction }
}

pub fn Cue.controls(self) -> List<Control> {
  // A chord lights just its own buttons and direction. A breath lights the valve, and no button.
  claim every control: Control {
    result.has(control) == match control {
      :button(cap) => not @is_breath and @move.grip.buttons.any(button => button.cap() == cap)
      :valve => @is_breath
      :arm(way) => way == if @is_breath { @direction() } else { @move.grip.direction }
    }
  }

  var controls: List<Control> = [:arm(@direction())]
  if @is_breath {
    controls.push(:valve)
  } else {
    for button in @move.grip.buttons { controls.push(:button(button.cap())) }
  }

  controls
}
