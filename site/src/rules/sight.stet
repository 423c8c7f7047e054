// How far to scroll the chart, so that the lit move is in sight. Places are in pixels along it.
import ./cue { Cue }
import ./shown { ShownMove }
import ./widths { silence_width, width_of }

// The ring around the lit move sticks out by this much, and the chart is padded to leave it room.
// The chart passes this to chart.css, as --lit-ring.
pub const ring = 2

// Where there's room, these are in sight too.
const moves_before = 2
const moves_after = 1

pub data Stretch { start: Int, end: Int } where start <= end

// `lit` is the move's breath or its chord, and `around` takes in some moves on each side.
pub data Sight { lit: Stretch, move: Stretch, around: Stretch }
  where move.start <= lit.start and lit.end <= move.end <= around.end

pub fn Sight.of(moves: [ShownMove], cue: Cue) -> Sight? {
  shown = try moves.get(cue.index)
  move = stretch_of(moves, first: cue.index, last: cue.index)
  notes_start = move.start + silence_width(shown)
  lit = if cue.is_breath {
    Stretch { ..move, end: notes_start }
  } else {
    Stretch { ..move, start: notes_start }
  }

  around = stretch_of(moves, first: cue.index - moves_before, last: cue.index + moves_after)
  Sight { lit, move, around }
}

// It stops at the ends of the tune.
fn stretch_of(moves: [ShownMove], first: Int, last: Int) -> Stretch {
  (from, to) = (max(first, 0), min(last + 1, moves.size))
  Stretch { start: ring + width_of(moves[..from]), end: ring + width_of(moves[..to]) }
}

spec fn Stretch.is_seen(self, scroll: Int, width: Int) -> Bool {
  scroll <= @start and @end <= scroll + width
}

fn Stretch.width(self) -> Int { @end - @start }

// The moves that are over give way to what's next, and that gives way to the lit move.
pub fn Sight.scroll(self, width: Int) -> Int {
  claim if @move.width() <= width { @move.is_seen(result, width) }
  claim if @lit.width() <= width { @lit.is_seen(result, width) }

  // The keys are in the middle of what's lit.
  claim if @lit.width() > width { ((@lit.start + @lit.end) - (2 * result + width)).abs() <= 1 }

  wanted = if @move.width() <= width { @move } else { @lit }
  furthest = wanted.start - min(ring, (width - wanted.width()) / 2)
  min(max(@around.start - ring, @around.end + ring - width), furthest)
}
