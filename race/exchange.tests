fn departures(arrivals_ms: [Int], cutoff: Cutoff?) -> List<(Int, Bool)> {
  hand_over(arrivals_ms, cutoff).map(exchange => (exchange.left_ms, exchange.is_sash_passed))
}

test "with no cutoff, a runner waits however long the sash takes" {
  expect departures([900, 1 << 50], none) == [(900, true), (1 << 50, true)]
}

test "a sash that arrives on the cutoff is passed, and one a millisecond later isn't" {
  expect departures([999, 1_000, 1_001], :at_ms(1_000))
    == [(999, true), (1_000, true), (1_000, false)]
}

test "a gap counts from the first arrival, whichever team that is" {
  expect departures([900, 300, 500, 501], :behind_leader_ms(200))
    == [(500, false), (300, true), (500, true), (500, false)]
}

test "a cutoff before every arrival sends off the whole field" {
  expect departures([300, 200], :at_ms(100)) == [(100, false), (100, false)]
}

test "the longest gap sends nobody off" {
  expect departures([300, 1 << 50], :behind_leader_ms(1 << 60)) == [(300, true), (1 << 50, true)]
}
