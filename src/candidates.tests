fn candidates(choices: [(Int, Int)]) -> Candidates {
  Candidates(choices.map(((value, cost)) => Reading { value, cost }))
}

test "the cheapest reading in each kind of span is found" {
  cell = candidates([(50, 0), (30, 2), (55, 2), (70, 2), (60, 3), (10, 9), (90, 9)])
  expect cell.cheapest_in(:any_value)?.cost == 0
  expect cell.cheapest_in(:at_least(each(51, 70)))?.cost == 2
  expect cell.cheapest_in(:at_most(each(10, 29)))?.cost == 9
  expect cell.cheapest_in(:exactly(60))?.cost == 3
  expect cell.cheapest_in(:one_of([90, 61, 60]))?.cost == 3
  expect cell.cheapest_in(each(Span.at_least(91), Span.at_most(9), Span.exactly(1 << 40))) is none
}

test "however many readings a high or low has, only one for each cost is searched" {
  cell = candidates(List.filled_by(300, at => (at, at / 100)))
  expect cell.highest.map(reading => reading.value) == [99, 199, 299]
  expect cell.lowest.map(reading => reading.value) == [0]
}
