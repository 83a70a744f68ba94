import ./samples { other_at }

const follower = Motion { start_ms: 0, duration_ms: 1_000, from_um: 0, speed: 5_000 }

test "shelter reaches from half a metre to three metres behind a runner" {
  gaps_um = [-1_000_000, 0, 499_999, 500_000, 3_000_000, 3_000_001]
  expect gaps_um.map(gap_um => find_shelter(follower, [other_at(gap_um, team: 7)]) is some(7))
    == [false, false, false, true, true, false]
}

test "a runner who pulls away or is caught during the second gives none" {
  expect find_shelter(follower, [other_at(2_000_000, 6_001)]) is none
  expect find_shelter(follower, [other_at(2_000_000, 3_499)]) is none
}

test "a runner alongside doesn't hide the one in front" {
  expect find_shelter(follower, [
    other_at(2_500_000, team: 1),
    other_at(1_000_000, team: 2),
    other_at(0, team: 3),
  ]) == 2
}

test "a runner who starts partway through a second has no shelter until the next" {
  starter = Motion { ..follower, start_ms: 100, duration_ms: 900 }
  expect find_shelter(starter, [other_at(1_000_000)]) is none
}
