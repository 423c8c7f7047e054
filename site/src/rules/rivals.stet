// The proof that a plan whose stages allow its moves has as few breaths in slurs as any other.
import ./bellows { Loudness }
import ./grip { Grip, gives }
import ./move { Move }
import ./obstacle { air_for }
import ./plan { Plan, is_as_chosen }
import ./stage { Stage, has_right_ends, look_ahead, owes_breath }
import ./tuning { Button, RowChoice }

pub fn breaths_in_slurs(moves: [Move]) -> Int { moves.count(move => move.breaks_slur()) }

// No fingering has fewer breaths inside slurs. So if they can all be avoided, they are.
pub spec fn keeps_slurs(plan: Plan) -> Bool {
  every rival: Plan { is_no_worse(plan, rival) }
}

spec fn is_no_worse(plan: Plan, rival: Plan) -> Bool {
  if competes(plan, rival) {
    breaths_in_slurs(plan.moves) <= breaths_in_slurs(rival.moves)
  }
}

// Whether the two finger the same tune on the same terms. If that begins in the middle of a slur,
// they have to find the bellows in the same place.
spec fn competes(plan: Plan, rival: Plan) -> Bool {
  rival.box == plan.box
    and rival.row == plan.row
    and rival.loudness == plan.loudness
    and rival.moves.map(move => move.chord) == plan.moves.map(move => move.chord)
    and (plan.moves.is_empty()
      or plan.moves[0].chord.slur != :continues
      or rival.moves[0].before == plan.moves[0].before)
}

// Whether the stage is free to breathe, and has every direction that a fingering could take.
pub spec fn is_complete(stage: Stage, box: [Button], row: RowChoice) -> Bool {
  not stage.must_begin and every other: Grip {
    if gives(other, box, stage.chord.pitches()) and is_as_chosen(other, stage.chord, box, row) {
      any grip in stage.grips { grip.direction == other.direction }
    }
  }
}

pub spec fn is_allowed(move: Move, stage: Stage, loudness: Loudness) -> Bool {
  stage.wastes_no_breath(air_for(stage.chord, loudness), move.before, move.start, move.end)
}

spec fn was_searched(plan: Plan, stages: [Stage]) -> Bool {
  plan.moves.map(move => move.chord) == stages.map(stage => stage.chord)
    and look_ahead(stages, plan.loudness)
    and (every stage in stages { is_complete(stage, plan.box, plan.row) })
    and every i, move in plan.moves { is_allowed(move, stages[i], plan.loudness) }
}

pub proof fn searching_keeps_slurs(plan: Plan, stages: [Stage]) {
  claim if was_searched(plan, stages) { keeps_slurs(plan) }

  if was_searched(plan, stages) {
    prove every rival: Plan { is_no_worse(plan, rival) } by { beats_rival(plan, rival, stages) }
  }
}

proof fn beats_rival(plan: Plan, rival: Plan, stages: [Stage]) {
  require was_searched(plan, stages)
  claim is_no_worse(plan, rival)

  if competes(plan, rival) and stages.size > 0 {
    // Both plans go through the same stages, so they can be compared a move at a time.
    plan_goes_through(plan, stages)
    plan_goes_through(rival, stages)
    allowed_moves_are_best(stages, plan.loudness, plan.moves, rival.moves, stages.size)
  }
}

// Whether the move plays the stage's chord, in a direction that the stage has.
spec fn plays(move: Move, stage: Stage, loudness: Loudness) -> Bool {
  stage.chord == move.chord
    and not stage.must_begin
    and (any grip in stage.grips { grip.direction == move.grip.direction })
    and move.end == move.start + move.grip.direction.sign * air_for(stage.chord, loudness)
}

spec fn goes_through(moves: [Move], stages: [Stage], loudness: Loudness) -> Bool {
  moves.size == stages.size and every i, move in moves {
    plays(move, stages[i], loudness) and (i == 0 or move.before == moves[i - 1].end)
  }
}

proof fn plan_goes_through(plan: Plan, stages: [Stage]) {
  require plan.moves.map(move => move.chord) == stages.map(stage => stage.chord)
  require every stage in stages { is_complete(stage, plan.box, plan.row) }
  claim goes_through(plan.moves, stages, plan.loudness)

  prove every move in plan.moves { gives(move.grip, plan.box, move.chord.pitches()) }
}

spec fn one_if(condition: Bool) -> Int {
  if condition { 1 } else { 0 }
}

// The breaths in slurs that the first `count` moves have taken, and any that they leave owing.
spec fn debt(stages: [Stage], loudness: Loudness, moves: [Move], count: Int) -> Int {
  require 0 <= count <= moves.size and moves.size > 0

  position = if count == 0 { moves[0].before } else { moves[count - 1].end }
  breaths_in_slurs(moves[..count]) + one_if(owes_breath(stages.get(count), loudness, position))
}

proof fn allowed_moves_are_best(
  stages: [Stage],
  loudness: Loudness,
  ours: [Move],
  rival: [Move],
  count: Int,
) {
  require look_ahead(stages, loudness) and 0 <= count <= stages.size and stages.size > 0
  require goes_through(ours, stages, loudness) and goes_through(rival, stages, loudness)
  require not stages[0].is_joined() or ours[0].before == rival[0].before
  require every i, move in ours { is_allowed(move, stages[i], loudness) }
  claim debt(stages, loudness, ours, count) <= debt(stages, loudness, rival, count)

  if count > 0 {
    last = count - 1
    allowed_moves_are_best(stages, loudness, ours, rival, last)
    allowed_move_is_best(stages[last], stages.get(count), loudness, ours[last], rival[last])
    one_more_move(ours, last)
    one_more_move(rival, last)
  }
}

proof fn one_more_move(moves: [Move], last: Int) {
  require 0 <= last < moves.size
  claim breaths_in_slurs(moves[..last + 1])
    == breaths_in_slurs(moves[..last]) + one_if(moves[last].breaks_slur())
}

spec fn added_debt(move: Move, stage: Stage, next: Stage?, loudness: Loudness) -> Int {
  one_if(move.breaks_slur())
    + one_if(owes_breath(next, loudness, move.end))
    - one_if(owes_breath(stage, loudness, move.before))
}

proof fn allowed_move_is_best(
  stage: Stage,
  next: Stage?,
  loudness: Loudness,
  ours: Move,
  rival: Move,
) {
  require has_right_ends(stage, next, loudness) and is_allowed(ours, stage, loudness)
  require plays(ours, stage, loudness) and plays(rival, stage, loudness)
  claim added_debt(ours, stage, next, loudness) <= added_debt(rival, stage, next, loudness)
}
