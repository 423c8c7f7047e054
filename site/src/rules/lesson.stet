// The coach as it follows a learner through a plan, at her own pace.
import ./bellows { Motion, Position, direction_between, room }
import ./move { Cue, Move }
import ./note { Pitch }
import ./obstacle { air_for }
import ./plan { Plan }
import ./route { still_breathes }
import ./tune { Chord }

pub type Lesson {
  played: List<Move>,
  ahead: Plan,
  // The air that the lit chord has had so far.
  credit: Int = 0,
  // The last chord, for as long as it goes on sounding. A repeated note has to be played afresh.
  lingering: List<Pitch> = [],
}

// A lesson that begins at the move at `first`.
pub fn Lesson.new(plan: Plan, first: Size) -> Lesson {
  Lesson { played: plan.moves[..first], ahead: plan.after(first) }
}

pub fn Lesson.moves(self) -> List<Move> { @played + @ahead.moves }

spec fn Lesson.tune(self) -> [Chord] {
  @played.map(move => move.chord) + @ahead.moves.map(move => move.chord)
}

// The cue is none once the tune is over.
pub fn Lesson.cue(self) -> Cue? {
  move = try @ahead.moves.first()
  Cue { index: @played.size, move, is_breath: move.breath() is not none }
}

// How much of the lit chord has been played.
pub fn Lesson.percent_played(self) -> Int {
  move = @ahead.moves.first() else return 0
  100 * @credit / air_for(move.chord, @ahead.loudness)
}

pub fn Lesson.hear(edit self, motion: Motion, milliseconds: Size) {
  // However often the coach plans again, it never drops, adds or changes a note.
  claim @tune() == old @tune()

  move = @ahead.moves.first() else return
  air = air_for(move.chord, @ahead.loudness)
  heard = motion.sound.pitches.sorted()
  if heard != @lingering { @lingering = [] }
  is_right = heard == move.chord.pitches().sorted() and @lingering.is_empty()

  // A chord is over when it has had either its time or its air.
  if is_right {
    @credit += heard.size * max(motion.sound.pressure, @ahead.loudness.pressure) * milliseconds
  }

  // People clip their notes, so one that's let go after a third of its length counts too.
  if @credit >= air or (not is_right and 3 * @credit >= air) {
    @lingering = if is_right { heard } else { [] }
    @move_on(motion.to)
  } else if @is_out_of_date(move, air, motion) {
    @ahead = @ahead.resumed_at(motion.to)
  }
}

fn Lesson.move_on(edit self, position: Position) {
  @played.push(@ahead.moves[0])
  @ahead = @ahead.after(1).resumed_at(position)
  @credit = 0
}

// While the bellows are moving, or a chord is partly played, the plan is left alone unless what's
// lit has become wrong.
fn Lesson.is_out_of_date(self, move: Move, air: Int, motion: Motion) -> Bool {
  if motion.direction() is none and @credit == 0 { return motion.to != move.before }
  if move.breath() is not none {
    is_past_mark = direction_between(motion.to, move.start) != move.breath()
    return is_past_mark or not still_breathes(move, air, motion.to)
  }

  air - @credit > room(motion.to, move.grip.direction)
}
