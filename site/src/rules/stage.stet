// What the search may do with each chord, if it's to take as few breaths in slurs as can be.
import ./bellows { Loudness, Position, travel }
import ./grip { Grip }
import ./obstacle { air_for }
import ./region { Region }
import ./tune { Chord }
import ./tuning { Direction }

// A chord, and the grips to choose from.
pub data Stage {
  chord: Chord,
  grips: List<Grip>,
  // Whether the chord has to begin where it finds the bellows, whatever that costs its slur.
  must_begin: Bool = false,
  // Whether the first grip is to be kept, unless a slur needs another.
  is_settled: Bool = false,
  // Where the chord should leave the bellows. From anywhere else, its slur takes one breath more.
  ends: Region = Region.whole(),
}

// Whether a breath before the chord would be inside a slur.
pub fn Stage.is_joined(self) -> Bool { @chord.slur == :continues }

// Whether the chord can get to its `ends` from here, with no breath first.
spec fn Stage.lasts_from(self, air: Int, start: Int) -> Bool {
  any grip in @grips { @ends.holds(start + grip.direction.sign * air) }
}

// Whether finding the bellows here costs the stage's slur one breath more.
pub spec fn owes_breath(next: Stage?, loudness: Loudness, position: Int) -> Bool {
  next is some(stage)
    and stage.is_joined()
    and not stage.lasts_from(air_for(stage.chord, loudness), position)
}

// A stage's `ends` are where no breath is owed, or else everywhere if it can't get to such a place.
pub spec fn has_right_ends(stage: Stage, next: Stage?, loudness: Loudness) -> Bool {
  (every end: Position { stage.ends.holds(end) != owes_breath(next, loudness, end) })
    or every end: Position {
      stage.ends.holds(end) and every grip in stage.grips {
        if 0 <= end - grip.direction.sign * air_for(stage.chord, loudness) <= travel {
          owes_breath(next, loudness, end)
        }
      }
    }
}

pub spec fn look_ahead(stages: [Stage], loudness: Loudness) -> Bool {
  every i, stage in stages { has_right_ends(stage, stages.get(i + 1), loudness) }
}

// A move may take a breath in a slur, or leave one owing, only in place of one that was owed. One
// that must begin takes none, and leaves one owing only if every grip would.
pub spec fn Stage.wastes_no_breath(self, air: Int, before: Int, start: Int, end: Int) -> Bool {
  if @must_begin {
    return start == before and (@ends.holds(end) or not @lasts_from(air, before))
  }

  (takes, leaves_owing) = (@is_joined() and start != before, not @ends.holds(end))
  was_owed = @is_joined() and not @lasts_from(air, before)
  if was_owed { not (takes and leaves_owing) } else { not (takes or leaves_owing) }
}

// Works out each stage's `ends`, from the last note of each slur back to its first.
pub fn with_ends(take stages: List<Stage>, loudness: Loudness) -> List<Stage> {
  claim result.size == (old stages).size and look_ahead(result, loudness)
  claim every i, stage in result { stage == Stage { ..(old stages)[i], ends: stage.ends } }

  var onward = Region.whole()
  for i in reverse 0..stages.size {
    invariant stages.size == (old stages).size
    invariant every j, stage in stages { stage == Stage { ..(old stages)[j], ends: stage.ends } }
    invariant every j in i..stages.size { has_right_ends(stages[j], stages.get(j + 1), loudness) }
    invariant every end: Position {
      onward.holds(end) != owes_breath(stages.get(i), loudness, end)
    }

    var stage = Stage { ..stages[i], ends: onward }
    air = air_for(stage.chord, loudness)
    var starts = stage.starts(air)

    // If the chord can't get there, another breath has to come wherever it ends.
    if starts.is_empty() {
      prove every end: Position {
        every grip in stage.grips {
          start = end - grip.direction.sign * air
          if 0 <= start <= travel {
            not starts.holds(start)
              and not stage.lasts_from(air, start)
              and not stage.ends.holds(end)
          }
        }
      }

      stage.ends = Region.whole()
      starts = stage.starts(air)
    }

    prove has_right_ends(stage, stages.get(i + 1), loudness)
    onward = if stage.is_joined() { starts } else { Region.whole() }
    stages[i] = stage
  }

  stages
}

fn Stage.starts(self, air: Int) -> Region {
  claim every start: Position { result.holds(start) == @lasts_from(air, start) }

  @starts_going(:push, air).union(@starts_going(:pull, air))
}

fn Stage.starts_going(self, direction: Direction, air: Int) -> Region {
  if not @grips.any(grip => grip.direction == direction) { return Region.nowhere() }
  @ends.moved(-direction.sign * air)
}

// A slur may have room only from between the usual places to breathe to, so it adds its own.
pub fn Stage.slur_marks(self, air: Int) -> List<Position> {
  if @ends == Region.whole() { return [] }
  Direction.all.filter_map(direction => @starts_going(direction, air).middle())
}

// Whether a move costs its slur no breath that could be spared. Where the bellows have been left
// with no way to go on, the breath that's owed may come either now or later.
pub fn Stage.allows(self, air: Int, before: Position, start: Position, end: Position) -> Bool {
  claim result == @wastes_no_breath(air, before, start, end)

  if not @is_joined() and not @must_begin { return @ends.has(end) }
  if @grips.any(grip => @ends.has(before + grip.direction.sign * air)) {
    start == before and @ends.has(end)
  } else {
    start == before or (@ends.has(end) and not @must_begin)
  }
}
