test "equal times share a place and keep their order of entry, and the next place is skipped" {
  standings = rank([
    Tally { time_ms: 30, arrived_ms: 10 },
    Tally { time_ms: 20, arrived_ms: 20 },
    Tally { time_ms: 10, arrived_ms: 10 },
    Tally { time_ms: 20, arrived_ms: 15 },
  ])

  expect standings.map(standing => (standing.team, standing.place, standing.road_place))
    == [(2, 1, 1), (1, 2, 4), (3, 2, 3), (0, 4, 1)]
}
