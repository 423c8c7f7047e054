// What the search may do with each chord, if it's to take as few breaths in slurs as can be.
import ./bellows { Loudness, Position }
import ./grip { Grip }
import ./obstacle { air_for }
import ./region { Region }
import ./tune { Chord }
import ./tuning { Direction }

// A chord, and the grips to choose from.
pub data Stage {
  chord: Chord,
  grips: List<Grip>,
  // Whether a breath before the chord would be inside a slur.
  is_joined: Bool,
  // Whether the first grip is to be kept, unless a slur needs another.
  is_settled: Bool = false,
  // Where the chord should leave the bellows. From anywhere else, its slur takes one breath more.
  ends: Region = Region.whole(),
}

// Works out each stage's `ends`, from the last note of each slur back to its first.
pub fn with_ends(take stages: List<Stage>, loudness: Loudness) -> List<Stage> {
  var onward = Region.whole()
  for i in reverse 0..stages.size {
    edit stage = stages[i]
    air = air_for(stage.chord, loudness)
    stage.ends = onward
    var starts = stage.starts(air)

    // If the chord can't get there, another breath has to come wherever it ends.
    if starts.is_empty() {
      stage.ends = Region.whole()
      starts = stage.starts(air)
    }

    onward = if stage.is_joined { starts } else { Region.whole() }
  }

  stages
}

fn Stage.starts(self, air: Int) -> Region {
  @starts_going(:push, air).union(@starts_going(:pull, air))
}

fn Stage.starts_going(self, direction: Direction, air: Int) -> Region {
  if not @grips.any(grip => grip.direction == direction) { return Region.nowhere() }
  @ends.moved(-direction.sign * air)
}

// A slur may have room only from between the usual places to breathe to, so it adds its own.
pub fn Stage.slur_marks(self, air: Int) -> List<Position> {
  if @ends == Region.whole() { return [] }
  Direction.all.filter_map(direction => @starts_going(direction, air).middle())
}

// Whether a move costs its slur no breath that could be spared. Where the bellows have been left
// with no way to go on, the breath that's owed may come either now or later.
pub fn Stage.allows(self, air: Int, before: Position, start: Position, end: Position) -> Bool {
  if not @is_joined { return @ends.has(end) }
  if @grips.any(grip => @ends.has(before + grip.direction.sign * air)) {
    start == before and @ends.has(end)
  } else {
    start == before or @ends.has(end)
  }
}
