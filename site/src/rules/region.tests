fn between(low: Position, high: Position) -> Region { Region { spans: [Span { low, high }] } }

test "a union joins the spans that overlap or touch, and keeps even the smallest gap" {
  region = between(10, 20).union(between(50, 60)).union(between(21, 48)).union(between(52, 55))
  expect region.spans == [Span { low: 10, high: 48 }, Span { low: 50, high: 60 }]
  expect [9, 10, 48, 49, 50, 60, 61].filter(position => region.has(position)) == [10, 48, 50, 60]
  expect region.middle() == 29
}

test "a region can be moved up to its last position, and then is empty" {
  expect Region.whole().moved(travel) == between(travel, travel)
  expect Region.whole().moved(-travel) == between(0, 0)
  expect Region.whole().moved(each(travel + 1, -travel - 1)).is_empty()
  expect Region.nowhere().middle() is none
}
