// The coach's fingering for a tune.
import ./bellows { Loudness, Position, room, travel }
import ./grip { Grip, allowed_grips, gives, keeps_to, obeys }
import ./move { Move, is_faithful }
import ./obstacle { air_for, can_play }
import ./rivals { is_allowed, is_complete, keeps_slurs, searching_keeps_slurs }
import ./route { Choice, are_allowed, first_breath_can_be_skipped }
import ./stage { Stage, look_ahead, with_ends }
import ./tune { Chord }
import ./tuning { Button, RowChoice }

// A tune may begin with the bellows at any of these. The earlier ones win a tie.
const openings: List<Position> = [
  travel / 2,
  travel * 7 / 10,
  travel * 3 / 10,
  travel * 17 / 20,
  travel * 3 / 20,
  travel,
  0,
]

// A new plan leaves this many of the next moves on the buttons that they had, if the slurs allow.
const settled_moves = 2

pub type Plan {
  pub readonly box: List<Button>,
  pub readonly row: RowChoice,
  pub readonly loudness: Loudness,
  pub readonly moves: List<Move>,
}
  // Every move plays its chord in full, within the bellows' travel.
  claim every move in @moves { is_faithful(move, @box, @loudness) }
  claim every move in @moves { is_as_chosen(move.grip, move.chord, @box, @row) }
  // Each move finds the bellows where the one before left them.
  claim every i in 1..@moves.size { @moves[i].before == @moves[i - 1].end }

// Whether the grip obeys the learner's pin and her row.
pub spec fn is_as_chosen(grip: Grip, chord: Chord, box: [Button], row: RowChoice) -> Bool {
  obeys(grip, chord.pin) and keeps_to(row, grip, box, chord.pitches(), chord.pin)
}

pub fn Plan.of(
  box: [Button],
  chords: [Chord],
  loudness: Loudness,
  row: RowChoice = :any_row,
) -> Plan? {
  // A tune is refused only if one of its chords can't be played at all, whatever the row.
  claim (result is not none) == chords.all(chord => can_play(box, chord, loudness))
  claim if result is some(plan) {
    plan.box == box
      and plan.row == row
      and plan.loudness == loudness
      and plan.moves.map(move => move.chord) == chords
  }

  claim if result is some(plan) { keeps_slurs(plan) }

  if not chords.all(chord => can_play(box, chord, loudness)) { return none }
  stages = with_ends(chords.map(chord => first_thoughts(box, row, chord)), loudness)
  choices = route.cheapest(stages, loudness, openings)
  opening = choices.first()?.start else 0
  proof first_breath_can_be_skipped(choices, stages, loudness, openings, opening)
  plan = laid_out(box, row, loudness, stages, choices, opening)
  prove every stage in stages { is_complete(stage, box, row) }
  proof searching_keeps_slurs(plan, stages)
  plan
}

fn first_thoughts(box: [Button], row: RowChoice, chord: Chord) -> Stage {
  Stage { chord, grips: allowed_grips(box, chord.pitches(), chord.pin, row) }
}

// The same tune, for bellows that have turned out to be at `position`. It keeps its fingering if
// that still has enough air.
pub fn Plan.resumed_at(self, position: Position) -> Plan {
  claim result.resumes(self, position)
  claim keeps_slurs(result)

  stages = @second_thoughts()
  plan = @planned_again(stages, position)
  proof searching_keeps_slurs(plan, stages)
  plan
}

// This is `resumed_at` for a coach that has given up on a mark. No breath comes first if the first
// chord has room on any grip, whatever that costs its slur.
pub fn Plan.begun_at(self, position: Position) -> Plan {
  claim result.resumes(self, position)
  claim if result.moves.first() is some(first) and first.breath() is not none {
    @has_no_room(first.chord, position)
  }

  var stages = @second_thoughts()
  if not stages.is_empty() {
    air = air_for(stages[0].chord, @loudness)
    stages[0].must_begin = stages[0].grips.any(grip => air <= room(position, grip.direction))
  }

  @planned_again(stages, position)
}

// Whether this has the earlier plan's chords and terms, and can be followed from `position`.
pub spec fn Plan.resumes(self, earlier: Plan, position: Position) -> Bool {
  @box == earlier.box
    and @row == earlier.row
    and @loudness == earlier.loudness
    and @moves.map(move => move.chord) == earlier.moves.map(move => move.chord)
    and if @moves.first() is some(first) {
      first.before == position
        and air_for(first.chord, @loudness) <= room(first.start, first.grip.direction)
    }
}

// Whether the chord would run out of air from here, on every grip that the pin and the row allow.
spec fn Plan.has_no_room(self, chord: Chord, position: Position) -> Bool {
  every grip in allowed_grips(@box, chord.pitches(), chord.pin, @row) {
    air_for(chord, @loudness) > room(position, grip.direction)
  }
}

fn Plan.second_thoughts(self) -> List<Stage> {
  claim result.size == @moves.size and look_ahead(result, @loudness)
  claim every i, stage in result { stage.chord == @moves[i].chord }
  claim every stage in result { is_sound(stage, @box, @row, @loudness) }
  claim every stage in result { is_complete(stage, @box, @row) }
  claim if result.first() is some(stage) {
    every grip in allowed_grips(@box, stage.chord.pitches(), stage.chord.pin, @row) {
      stage.grips.has(grip)
    }
  }

  with_ends(List.filled_by(@moves.size, i => @stage_of(i)), @loudness)
}

// A move's own grip comes first, and is settled for a move that the fingers are reaching for.
fn Plan.stage_of(self, index: Int) -> Stage {
  claim result.chord == @moves[index].chord and is_sound(result, @box, @row, @loudness)
  claim is_complete(result, @box, @row)

  move = @moves[index]
  var stage = first_thoughts(@box, @row, move.chord)
  stage.grips = [move.grip] + stage.grips.filter(grip => grip != move.grip)
  stage.is_settled = index < settled_moves
  stage
}

fn Plan.planned_again(self, stages: [Stage], position: Position) -> Plan {
  proved require stages.size == @moves.size
  proved require every i, stage in stages { stage.chord == @moves[i].chord }
  proved require every stage in stages { is_sound(stage, @box, @row, @loudness) }
  claim result.resumes(self, position)
  claim every i, move in result.moves { is_allowed(move, stages[i], @loudness) }

  choices = route.retrace(@moves, stages, @loudness, position)
    else route.cheapest(stages, @loudness, [position])
  laid_out(@box, @row, @loudness, stages, choices, position)
}

spec fn is_sound(stage: Stage, box: [Button], row: RowChoice, loudness: Loudness) -> Bool {
  air_for(stage.chord, loudness) <= travel and every grip in stage.grips {
    gives(grip, box, stage.chord.pitches()) and is_as_chosen(grip, stage.chord, box, row)
  }
}

fn laid_out(
  box: [Button],
  row: RowChoice,
  loudness: Loudness,
  stages: [Stage],
  choices: [Choice],
  opening: Position,
) -> Plan {
  proved require every stage in stages { is_sound(stage, box, row, loudness) }
  proved require are_allowed(choices, stages, loudness, [opening])
  claim result.box == box and result.row == row and result.loudness == loudness
  claim result.moves.map(move => move.chord) == stages.map(stage => stage.chord)
  claim if result.moves.first() is some(first) { first.before == opening }
  claim every move in result.moves {
    air_for(move.chord, loudness) <= room(move.start, move.grip.direction)
  }

  claim every i, move in result.moves { is_allowed(move, stages[i], loudness) }

  var moves = List<Move>()
  for i, stage in stages {
    invariant every j, move in moves { is_allowed(move, stages[j], loudness) }
    invariant if i > 0 {
      moves[i - 1].end == choices[i - 1].end(stages[i - 1], air_for(stages[i - 1].chord, loudness))
    }

    choice = choices[i]
    before = moves.last()?.end else opening
    prove choice.is_allowed(stage, air_for(stage.chord, loudness), before)
    moves.push(Move(stage.chord, stage.grips[choice.grip], loudness, before, choice.start))
  }

  Plan { box, row, loudness, moves }
}

// What's left once the first `count` moves have been made.
pub fn Plan.after(self, count: Size) -> Plan {
  Plan { box: copy @box, row: @row, loudness: @loudness, moves: @moves[count..] }
}
