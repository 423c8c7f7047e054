// A set of positions of the bellows, such as those from which a slur has enough air.
import ./bellows { Position, travel }

data Span { low: Position, high: Position } where low <= high

// The spans are in order, and don't overlap.
pub type Region { spans: List<Span> }

pub fn Region.whole() -> Region { Region { spans: [Span { low: 0, high: travel }] } }

pub fn Region.nowhere() -> Region { Region { spans: [] } }

pub fn Region.is_empty(self) -> Bool { @spans.is_empty() }

pub fn Region.has(self, position: Int) -> Bool {
  next = @spans.partition_point(span => span.high < position)
  next < @spans.size and @spans[next].low <= position
}

// Whatever moves past an end of the travel is lost.
pub fn Region.moved(self, distance: Int) -> Region {
  var spans = List<Span>()
  for span in @spans {
    (low, high) = (max(span.low + distance, 0), min(span.high + distance, travel))
    if low <= high { spans.push(Span { low, high }) }
  }

  Region { spans }
}

pub fn Region.union(self, other: Region) -> Region {
  var spans = List<Span>(), mine = 0, theirs = 0
  while mine < @spans.size or theirs < other.spans.size {
    if theirs == other.spans.size
        or (mine < @spans.size and @spans[mine].low <= other.spans[theirs].low) {
      add_last(edit spans, @spans[mine])
      mine += 1
    } else {
      add_last(edit spans, other.spans[theirs])
      theirs += 1
    }
  }

  Region { spans }
}

fn add_last(edit spans: List<Span>, span: Span) {
  if spans.last() is some(last) and span.low <= last.high + 1 {
    spans[spans.size - 1] = Span { low: last.low, high: max(last.high, span.high) }
  } else {
    spans.push(span)
  }
}

// The middle of the widest span, which is the hardest place to miss.
pub fn Region.middle(self) -> Position? {
  widest = try @spans.max_by(span => span.high - span.low)
  (widest.low + widest.high) / 2
}
