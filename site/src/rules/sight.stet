// How far to scroll the chart, so that the lit move is in sight. Places are in pixels along it.

// The ring around the lit move sticks out by this much.
pub const ring = 2

pub data Stretch { start: Int, end: Int } where start <= end

// `lit` is the move's breath or its chord, and `around` takes in some moves on each side.
pub data Sight { lit: Stretch, move: Stretch, around: Stretch }
  where move.start <= lit.start and lit.end <= move.end <= around.end

spec fn Stretch.is_seen(self, scroll: Int, width: Int) -> Bool {
  scroll <= @start and @end <= scroll + width
}

fn Stretch.width(self) -> Int { @end - @start }

// The moves that are over give way to what's next, and that gives way to the lit move.
pub fn Sight.scroll(self, width: Int) -> Int {
  claim if @move.width() <= width { @move.is_seen(result, width) }
  claim if @lit.width() <= width { @lit.is_seen(result, width) }

  // The keys are in the middle of what's lit.
  claim if @lit.width() > width { ((@lit.start + @lit.end) - (2 * result + width)).abs() <= 1 }

  wanted = if @move.width() <= width { @move } else { @lit }
  furthest = wanted.start - min(ring, (width - wanted.width()) / 2)
  min(max(@around.start - ring, @around.end + ring - width), furthest)
}
