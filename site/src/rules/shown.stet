// A fingering as the chart shows it, and what the summary counts in it.
import ./bellows { Breath }
import ./move { Move }

// `breath` is the one that's planned, or in a practice, the one that was taken.
pub data ShownMove { move: Move, breath: Breath? }

pub fn as_planned(moves: [Move]) -> List<ShownMove> {
  moves.map(move => ShownMove { move, breath: move.breath() })
}

pub fn breaths(moves: [ShownMove]) -> Int { moves.count(shown => shown.breath is not none) }

// How often the bellows turn round between one chord and the next.
pub fn reversals(moves: [ShownMove]) -> Int {
  var count = 0
  for i in 1..moves.size {
    if moves[i].move.grip.direction != moves[i - 1].move.grip.direction { count += 1 }
  }

  count
}
