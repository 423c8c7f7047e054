// One move of a fingering, which is a chord, its buttons, and the stretch of travel that it uses.
import ./bellows { Arm, Breath, Hands, Loudness, Position, end_of_travel, room, squeeze }
import ./grip { Grip }
import ./obstacle { air_for }
import ./tune { Chord }
import ./tuning { Button }

// The air valve takes the bellows from `before` to `start`, which players call a breath. Usually
// the two are the same, and there's no breath. The chord then takes the bellows to `end`.
pub data Move { chord: Chord, grip: Grip, before: Position, start: Position, end: Position }

// The chord begins at `wanted` if it has room there, and otherwise with the whole travel ahead.
pub fn Move.new(
  chord: Chord,
  grip: Grip,
  loudness: Loudness,
  before: Position,
  wanted: Position,
) -> Move {
  air = air_for(chord, loudness)
  has_room = air <= room(wanted, grip.direction)
  start = if has_room { wanted } else { end_of_travel(grip.direction.opposite()) }
  Move { chord, grip, before, start, end: start + grip.direction.sign * air }
}

pub fn Move.breath(self) -> Breath? { Breath.between(@before, @start) }

// Nothing here stops the bellows at `end`. They get there because the chord's time is up.
pub fn Move.hands(self, loudness: Loudness) -> Hands {
  arm = Arm { toward: end_of_travel(@grip.direction), pressure: loudness.pressure }
  Hands { buttons: @grip.buttons, arm }
}

// Whether making this move on the instrument itself plays its chord, as loudly and for as long as
// it should. The bellows stop short of the whole distance if they run out of travel.
pub spec fn is_faithful(move: Move, box: [Button], loudness: Loudness) -> Bool {
  motion = squeeze(move.start, move.hands(loudness), move.chord.milliseconds)
  whole_distance = move.grip.buttons.size * loudness.pressure * move.chord.milliseconds
  move.grip.buttons.all(button => box.has(button))
    and motion.sound.pitches == move.chord.pitches()
    and motion.sound.pressure == loudness.pressure
    and motion.to == move.end
    and (motion.to - move.start).abs() == whole_distance
}

pub fn Move.breaks_slur(self) -> Bool { @chord.slur == :continues and @breath() is not none }
