fn kilometre(cutoff: Cutoff? = none) -> Leg {
  Leg { stretches: [Stretch { length_m: 1_000 }], cutoff }
}

// These runners have no reserve, so each kilometre takes just the seconds that are given.
fn team_of(seconds: [Int]) -> Team {
  Team { lineup: seconds.map(time => Runner { pace_ms_per_km: time * 1_000, reserve_m: 0 }) }
}

fn starts_and_finishes(results: [LegResult], team: Size) -> List<(Int, Int)> {
  results.map(leg => (leg.runs[team].start_ms, leg.runs[team].finish_ms))
}

test "each runner sets off as the sash arrives" {
  results = run_race([kilometre(), kilometre(), kilometre()], [team_of([200, 250, 160])])
  expect starts_and_finishes(results, 0) == [(0, 200_000), (200_000, 450_000), (450_000, 610_000)]
  expect results[0].exchanges == []
  expect results[1].exchanges
    == [Exchange { arrived_ms: 200_000, left_ms: 200_000, is_sash_passed: true }]
}

test "a late runner still finishes the leg, after their teammate has left" {
  legs = [kilometre(), kilometre(:behind_leader_ms(60_000))]
  results = run_race(legs, [team_of([200, 200]), team_of([400, 250])])
  expect starts_and_finishes(results, 1) == [(0, 400_000), (260_000, 510_000)]
  expect results[1].exchanges[1]
    == Exchange { arrived_ms: 400_000, left_ms: 260_000, is_sash_passed: false }
}

test "a team that was sent off early can cross the line first and still lose" {
  legs = [kilometre(), kilometre(:behind_leader_ms(60_000))]
  results = run_race(legs, [team_of([400, 125]), team_of([200, 250])])
  expect results[1].runs.map(run => run.finish_ms) == [385_000, 450_000]
  expect results[1].standings == [
    Standing { team: 1, time_ms: 450_000, place: 1, road_place: 2, has_own_sash: true },
    Standing { team: 0, time_ms: 525_000, place: 2, road_place: 1, has_own_sash: false },
  ]
}

test "a team that was cut off carries the spare sash to the finish" {
  legs = [kilometre(), kilometre(:at_ms(100_000)), kilometre()]
  results = run_race(legs, [team_of([200, 200, 200])])
  expect results[2].exchanges[0].is_sash_passed
  expect results.map(leg => (leg.standings[0].time_ms, leg.standings[0].has_own_sash))
    == [(200_000, true), (400_000, false), (600_000, false)]
}

test "cutoffs that go backward are obeyed as they're given" {
  legs = [kilometre(), kilometre(:at_ms(100_000)), kilometre(:at_ms(0))]
  results = run_race(legs, [team_of([200, 200, 200])])
  expect starts_and_finishes(results, 0) == [(0, 200_000), (100_000, 300_000), (0, 200_000)]
}

test "a race that can't be run is refused, with the reason" {
  pair = team_of([200, 200])
  expect run_race([kilometre()], []) fails :no_teams
  expect run_race([], [pair]) fails :no_legs
  expect run_race([kilometre(:at_ms(5)), kilometre()], [pair]) fails :cutoff_on_first_leg
  expect run_race([kilometre(), Leg { stretches: [] }], [pair]) fails :leg_without_road(leg: 1)
  expect run_race([kilometre(), kilometre()], [pair, team_of([200])]) fails :wrong_lineup_size(
    team: 1,
    runners: 1,
    legs: 2,
  )
  expect run_race([kilometre()], [pair]) fails :wrong_lineup_size(team: 0, runners: 2, legs: 1)
}
