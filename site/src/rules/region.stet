// A set of positions of the bellows, such as those from which a slur has enough air.
import ./bellows { Position, travel }

data Span { low: Position, high: Position } where low <= high

pub type Region { spans: List<Span> }
  claim are_in_order(@spans)

spec fn are_in_order(spans: [Span]) -> Bool {
  every later in 0..spans.size {
    every earlier in 0..later { spans[earlier].high < spans[later].low }
  }
}

spec fn covers(spans: [Span], position: Int) -> Bool {
  any span in spans { span.low <= position <= span.high }
}

pub spec fn Region.holds(self, position: Int) -> Bool { covers(@spans, position) }

pub fn Region.whole() -> Region {
  claim every position: Int { result.holds(position) == (0 <= position <= travel) }

  Region { spans: [Span { low: 0, high: travel }] }
}

pub fn Region.nowhere() -> Region { Region { spans: [] } }

pub fn Region.is_empty(self) -> Bool { @spans.is_empty() }

pub fn Region.has(self, position: Int) -> Bool {
  claim result == @holds(position)

  next = @spans.partition_point(span => span.high < position)
  next < @spans.size and @spans[next].low <= position
}

// Whatever moves past an end of the travel is lost.
pub fn Region.moved(self, distance: Int) -> Region {
  claim every position: Position { result.holds(position) == @holds(position - distance) }

  var spans = List<Span>()
  for span in @spans {
    (low, high) = (max(span.low + distance, 0), min(span.high + distance, travel))
    if low <= high { spans.push(Span { low, high }) }
  }

  Region { spans }
}

pub fn Region.union(self, other: Region) -> Region {
  claim every position: Int {
    result.holds(position) == (@holds(position) or other.holds(position))
  }

  var spans = List<Span>(), mine = 0, theirs = 0
  while mine < @spans.size or theirs < other.spans.size {
    invariant if spans.last() is some(last) {
      (mine == @spans.size or last.low <= @spans[mine].low)
        and (theirs == other.spans.size or last.low <= other.spans[theirs].low)
    }

    invariant every position: Int {
      covers(spans, position)
        == (covers(@spans[..mine], position) or covers(other.spans[..theirs], position))
    }

    if theirs == other.spans.size
        or (mine < @spans.size and @spans[mine].low <= other.spans[theirs].low) {
      add_last(edit spans, @spans[mine])
      mine += 1
    } else {
      add_last(edit spans, other.spans[theirs])
      theirs += 1
    }
  }

  Region { spans }
}

fn add_last(edit spans: List<Span>, span: Span) {
  proved require are_in_order(spans) and (spans.is_empty() or spans[spans.size - 1].low <= span.low)
  claim are_in_order(spans) and spans.size > 0 and spans[spans.size - 1].low <= span.low
  claim every position: Int {
    covers(spans, position) == (covers(old spans, position) or span.low <= position <= span.high)
  }

  if spans.last() is some(last) and span.low <= last.high + 1 {
    spans[spans.size - 1] = Span { low: last.low, high: max(last.high, span.high) }
  } else {
    spans.push(span)
  }
}

// The middle of the widest span, which is the hardest place to miss.
pub fn Region.middle(self) -> Position? {
  widest = try @spans.max_by(span => span.high - span.low)
  (widest.low + widest.high) / 2
}
