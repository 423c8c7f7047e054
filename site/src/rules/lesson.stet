// The coach as it follows a learner through a plan, at her own pace.
import ./bellows { Breath, Motion, Position, Sound, direction_between, room, travel }
import ./cue { Cue }
import ./move { Move }
import ./note { Pitch }
import ./obstacle { air_for }
import ./patience { Patience }
import ./plan { Plan, is_as_chosen }
import ./route { spare_in_slur, still_breathes }
import ./shown { ShownMove, as_planned }
import ./tune { Chord }

pub type Lesson {
  played: List<ShownMove>,
  ahead: Plan,
  // The latest breath that she has taken when told to, since the last chord.
  taken: Breath? = none,
  // The air that the lit chord has had so far.
  credit: Int = 0,
  // The last chord, for as long as it goes on sounding. A repeated note has to be played afresh.
  lingering: List<Pitch> = [],
  patience: Patience,
}
  claim @credit >= 0
  // The chart still shows the moves that are over, so they obey the pins and the row too.
  claim every shown in @played {
    is_as_chosen(shown.move.grip, shown.move.chord, @ahead.box, @ahead.row)
  }
  claim @lingering.is_empty() or @credit == 0

// A lesson that begins at the move at `first`.
pub fn Lesson.new(plan: Plan, first: Size) -> Lesson {
  claim result.moves() == plan.moves and result.ahead.loudness == plan.loudness
  claim result.ahead.box == plan.box and result.ahead.row == plan.row
  claim result.played.size == first and result.credit == 0 and result.taken is none
  claim if plan.moves.get(first) is some(move) { result.can_be_followed_from(move.before) }

  ahead = plan.after(first)
  Lesson { played: as_planned(plan.moves[..first]), ahead, patience: Patience(ahead) }
}

spec fn Lesson.moves(self) -> [Move] { @played.map(shown => shown.move) + @ahead.moves }

spec fn Lesson.tune(self) -> [Chord] {
  @played.map(shown => shown.move.chord) + @ahead.moves.map(move => move.chord)
}

// Whether she has breathed when told to, before a chord that she has reached.
spec fn Lesson.has_breathed_before(self, index: Int) -> Bool {
  if @played.get(index) is some(shown) { shown.breath is not none } else { @taken is not none }
}

pub fn Lesson.shown(self) -> List<ShownMove> {
  claim result.map(shown => shown.move) == @moves()

  // As far as she has got, the chart has just the breaths that she took, and any that's lit.
  claim result[..@played.size] == @played
  claim if @cue() is some(cue) {
    (result[cue.index].breath is not none) == (cue.is_breath or @has_breathed_before(cue.index))
  }

  var ahead = as_planned(@ahead.moves)
  if not ahead.is_empty() and ahead[0].breath is none { ahead[0].breath = @taken }
  @played + ahead
}

// The cue is none once the tune is over.
pub fn Lesson.cue(self) -> Cue? {
  claim match result {
    some(cue) => cue.index == @played.size and @ahead.moves.first() == cue.move
    none => @played.size == @tune().size
  }

  move = try @ahead.moves.first()
  Cue { index: @played.size, move, is_breath: move.breath() is not none }
}

// Whether a lit breath points toward its mark, or a lit chord has room for what's left of it.
spec fn Lesson.can_be_followed_from(self, position: Position) -> Bool {
  cue = @cue() else return true
  if cue.is_breath {
    return (cue.move.start - position) * cue.direction().sign > 0
  }

  air_left = air_for(cue.move.chord, @ahead.loudness) - @credit
  match cue.direction() {
    :push => position - air_left >= 0
    :pull => position + air_left <= travel
  }
}

// Whether the sound has the lit chord's notes and no others, in any order.
spec fn Lesson.asks_for(self, sound: Sound) -> Bool {
  @cue() is some(cue) and is_permutation(sound.pitches, cue.move.chord.pitches())
}

// Whether the chord that's next is the one before it, still sounding.
pub fn Lesson.is_held_over(self) -> Bool {
  @ahead.moves.first() is some(move) and move.chord.pitches().sorted() == @lingering
}

// How much of the lit chord has been played.
pub fn Lesson.percent_played(self) -> Int {
  move = @ahead.moves.first() else return 0
  100 * @credit / air_for(move.chord, @ahead.loudness)
}

pub fn Lesson.hear(edit self, motion: Motion, milliseconds: Size) {
  // However often the coach plans again, it never drops, adds or changes a note or its pin.
  claim @tune() == old @tune() and @ahead.loudness == old @ahead.loudness
  claim @ahead.box == old @ahead.box and @ahead.row == old @ahead.row

  // What's lit can always be done from where the bellows really are.
  claim @can_be_followed_from(motion.to)

  // The light never skips a chord or goes back, and each chord starts with nothing to its credit.
  spec index = old @played.size
  claim @played.size == index or (@played.size == index + 1 and @credit == 0)

  // Silence and wrong notes earn nothing, and can't move the light on from an unplayed chord.
  claim if not old @asks_for(motion.sound) {
    @credit <= old @credit and (old @credit > 0 or @played.size == index)
  }

  // The lit chord earns its air, unless it's only the last chord lingering. The light moves on just
  // when the chord has had all of its air, or has been let go after a third.
  spec sounding = motion.sound.pitches.sorted()
  spec counts = old @asks_for(motion.sound) and sounding != old @lingering
  spec pressure = max(motion.sound.pressure, old @ahead.loudness.pressure)
  spec earned = old @credit + (if counts { sounding.size * pressure * milliseconds } else { 0 })
  claim if old @cue() is some(cue) {
    needed = air_for(cue.move.chord, @ahead.loudness)
    is_over = if counts { earned >= needed } else { 3 * earned >= needed }
    if is_over { @played.size == index + 1 } else { @played.size == index and @credit == earned }
  }

  // Holding the lit chord gets her nowhere just when it's said to be held over.
  claim if old @asks_for(motion.sound) and milliseconds > 0 {
    old @is_held_over() == (@played.size == index and @credit == old @credit)
  }

  // A finished chord lingers for just as long as it goes on sounding.
  claim if old @cue() is not none {
    lingers = if @played.size == index { sounding == old @lingering } else { counts }
    @lingering == if lingers { sounding } else { [] }
  }

  // A breath that she takes while the valve is lit is kept for good, and no other is. If she has
  // let go of a chord to take it, and that chord counts, then it comes before the next one.
  spec breathes = old @cue()?.is_breath == true and motion.breath() is not none
  claim @played[..index] == old @played
  claim @has_breathed_before(index)
    == (old @has_breathed_before(index) or (breathes and (counts or @played.size == index)))
  claim if @played.size > index { @has_breathed_before(index + 1) == (breathes and not counts) }

  move = @ahead.moves.first() else return
  air = air_for(move.chord, @ahead.loudness)
  is_valve_lit = move.breath() is not none
  heard = motion.sound.pitches.sorted()
  if heard != @lingering { @lingering = [] }
  is_right = heard == move.chord.pitches().sorted() and @lingering.is_empty()
  prove is_right == counts
  prove if old @asks_for(motion.sound) { old @is_held_over() != is_right }

  // People clip their notes, so one that's let go after a third of its length counts too.
  if not is_right and 3 * @credit >= air {
    @move_on(motion.to)
    @taken = latest_breath(none, motion, is_valve_lit)
    return
  }

  @taken = latest_breath(@taken, motion, is_valve_lit)

  // A chord is over when it has had either its time or its air.
  if is_right {
    @credit += heard.size * max(motion.sound.pressure, @ahead.loudness.pressure) * milliseconds
  }

  if @credit >= air {
    @move_on(motion.to)
    @lingering = heard
  } else {
    @keep_up(motion)
  }
}

// A breath that she carries on with is kept to its end, even after its light has gone out.
fn latest_breath(taken: Breath?, motion: Motion, is_valve_lit: Bool) -> Breath? {
  claim (result is not none)
    == (taken is not none or (is_valve_lit and motion.breath() is not none))

  breath = motion.breath() else return taken
  if taken is some(last) and last.to == breath.from and last.direction() == breath.direction() {
    return Breath { from: last.from, to: breath.to }
  }

  if is_valve_lit { breath } else { taken }
}

// Plans again if what's lit has become wrong.
fn Lesson.keep_up(edit self, motion: Motion) {
  proved require not @ahead.moves.is_empty()
  claim @can_be_followed_from(motion.to)
  claim self == Lesson { ..old self, ahead: @ahead, patience: @patience }
  claim @tune() == old @tune() and @ahead.loudness == old @ahead.loudness
  claim @ahead.box == old @ahead.box and @ahead.row == old @ahead.row

  if @is_out_of_date(motion) { @ahead = @patience.plan_again(@ahead, motion) }
}

fn Lesson.move_on(edit self, position: Position) {
  proved require not @ahead.moves.is_empty()
  claim @can_be_followed_from(position)
  claim @played == old @played + [ShownMove { move: old @ahead.moves[0], breath: old @taken }]
  claim @credit == 0 and @taken is none and @lingering == old @lingering
  claim @tune() == old @tune() and @ahead.loudness == old @ahead.loudness
  claim @ahead.box == old @ahead.box and @ahead.row == old @ahead.row

  @played.push(ShownMove { move: @ahead.moves[0], breath: @taken.take() })
  @ahead = @ahead.after(1).resumed_at(position)
  @credit = 0
  @patience = Patience(@ahead)
}

// Between chords, the plan follows the bellows to wherever they come to rest. While they're moving,
// or a chord is partly played, it's left alone unless what's lit has become wrong.
fn Lesson.is_out_of_date(self, motion: Motion) -> Bool {
  move = @ahead.moves[0]
  is_between_chords = motion.direction() is none and @credit == 0
  if is_between_chords { return motion.to != move.before }
  match move.breath() {
    some(breath) => has_reached_mark(breath, motion.to) or @is_near_enough(motion.to)
    none => @chord_lacks_room(motion.to) or @slur_lacks_room(motion.to)
  }
}

fn has_reached_mark(breath: Breath, position: Position) -> Bool {
  direction_between(position, breath.to) != breath.direction()
}

// Whether the lit breath has gone far enough, though it may be short of its mark.
fn Lesson.is_near_enough(self, position: Position) -> Bool {
  not still_breathes(@ahead.moves, air_for(@ahead.moves[0].chord, @ahead.loudness), position)
}

fn Lesson.chord_lacks_room(self, position: Position) -> Bool {
  move = @ahead.moves[0]
  air_for(move.chord, @ahead.loudness) - @credit > room(position, move.grip.direction)
}

// Once the lit chord has begun, it isn't interrupted for the sake of the rest of its slur.
fn Lesson.slur_lacks_room(self, position: Position) -> Bool {
  @credit == 0 and spare_in_slur(@ahead.moves, position) is some(spare) and spare < 0
}
