// The coach's fingering for a tune.
import ./bellows { Loudness, Position, travel }
import ./grip { Grip, gives, grips_for }
import ./move { Move, is_faithful }
import ./obstacle { air_for, can_play }
import ./route { Stage }
import ./tune { Chord }
import ./tuning { Button }

// A tune may begin with the bellows at any of these. The earlier ones win a tie.
const openings: List<Position> = [
  travel / 2,
  travel * 7 / 10,
  travel * 3 / 10,
  travel * 17 / 20,
  travel * 3 / 20,
  travel,
  0,
]

pub type Plan { box: List<Button>, pub readonly loudness: Loudness, pub readonly moves: List<Move> }
  // Every move plays its chord in full, within the bellows' travel.
  claim every move in @moves { is_faithful(move, @box, @loudness) }
  // Each move finds the bellows where the one before left them.
  claim every i in 1..@moves.size { @moves[i].before == @moves[i - 1].end }

pub fn Plan.of(box: [Button], chords: [Chord], loudness: Loudness) -> Plan? {
  // A tune is refused only if one of its chords can't be played at all.
  claim (result is not none) == chords.all(chord => can_play(box, chord, loudness))
  claim if result is some(plan) {
    plan.box == box and plan.loudness == loudness and plan.moves.map(move => move.chord) == chords
  }

  if not chords.all(chord => can_play(box, chord, loudness)) { return none }
  stages = chords.map(chord => Stage { chord, grips: grips_for(box, chord.pitches()) })
  choices = route.cheapest(stages, loudness, openings)
  var plan = Plan { box, loudness, moves: [] }
  for i, stage in stages {
    choice = choices[i]
    before = plan.moves.last()?.end else choice.start
    plan.moves.push(Move(stage.chord, stage.grips[choice.grip], loudness, before, choice.start))
  }

  plan
}

pub fn Plan.breaths(self) -> Int { @moves.count(move => move.breath() is not none) }

// How often the bellows turn round between one chord and the next.
pub fn Plan.reversals(self) -> Int {
  var count = 0
  for i in 1..@moves.size {
    if @moves[i].grip.direction != @moves[i - 1].grip.direction { count += 1 }
  }

  count
}
