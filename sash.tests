import ./race/course { Stretch }
import ./race/exchange { Cutoff }
import ./race/fields { AnyRoad, AnyRunner }
import ./race/model { run_leg_plainly }
import ./race/runner { Runner }
import ./race/samples { flat, team_at }
import ./race/standings { Standing }
import ./race/timing { Run }

fn starts_and_finishes(results: [LegResult], team: Size) -> List<(Int, Int)> {
  results.map(leg => (leg.runs[team].start_ms, leg.runs[team].finish_ms))
}

test "each runner sets off as the sash arrives" {
  results = run_race([flat(1_000), flat(1_000), flat(1_000)], [team_at([200, 250, 160])])
  expect starts_and_finishes(results, 0) == [(0, 200_000), (200_000, 450_000), (450_000, 610_000)]
  expect results[0].exchanges == []
  expect results[1].exchanges
    == [Exchange { arrived_ms: 200_000, left_ms: 200_000, is_sash_passed: true }]
}

test "a late runner still finishes the leg, after their teammate has left" {
  legs = [flat(1_000), flat(1_000, cutoff: :behind_leader_ms(60_000))]
  results = run_race(legs, [team_at([200, 200]), team_at([400, 250])])
  expect starts_and_finishes(results, 1) == [(0, 400_000), (260_000, 510_000)]
  expect results[1].exchanges[1]
    == Exchange { arrived_ms: 400_000, left_ms: 260_000, is_sash_passed: false }
}

test "a team that was sent off early can cross the line first and still lose" {
  legs = [flat(1_000), flat(1_000, cutoff: :behind_leader_ms(60_000))]
  results = run_race(legs, [team_at([400, 125]), team_at([200, 250])])
  expect results[1].runs.map(run => run.finish_ms) == [385_000, 450_000]
  expect results[1].standings == [
    Standing { team: 1, time_ms: 450_000, place: 1, road_place: 2, has_own_sash: true },
    Standing { team: 0, time_ms: 525_000, place: 2, road_place: 1, has_own_sash: false },
  ]
}

test "a team that was cut off carries the spare sash to the finish" {
  legs = [flat(1_000), flat(1_000, cutoff: :at_ms(100_000)), flat(1_000)]
  results = run_race(legs, [team_at([200, 200, 200])])
  expect results[2].exchanges[0].is_sash_passed
  expect results.map(leg => (leg.standings[0].time_ms, leg.standings[0].has_own_sash))
    == [(200_000, true), (400_000, false), (600_000, false)]
}

test "cutoffs that go backward are obeyed as they're given" {
  legs = [flat(1_000), flat(1_000, cutoff: :at_ms(100_000)), flat(1_000, cutoff: :at_ms(0))]
  results = run_race(legs, [team_at([200, 200, 200])])
  expect starts_and_finishes(results, 0) == [(0, 200_000), (100_000, 300_000), (0, 200_000)]
}

test "a cutoff behind the leader counts from the first on the road, who may not lead the standings" {
  legs = [
    flat(1_000),
    flat(1_000, cutoff: :behind_leader_ms(60_000)),
    flat(1_000, cutoff: :behind_leader_ms(10_000)),
  ]
  results = run_race(legs, [team_at([400, 125, 200]), team_at([200, 250, 200])])
  expect results[1].standings[0].team == 1
  expect results[2].exchanges[1]
    == Exchange { arrived_ms: 450_000, left_ms: 395_000, is_sash_passed: false }
}

test "runners on different legs never shelter one another" {
  // The second leg starts 1.5 m behind the first, at the same pace.
  results = run_race([flat(1_000), flat(1_000, cutoff: :at_ms(300))], [team_at([200, 200])])
  expect results.map(leg => leg.runs[0].sheltered_ms) == [0, 0]
}

test "a single race ignores spreads, even those that a trial would refuse" {
  var team = team_at([200])
  team.lineup[0].form_spread_ms_per_km = each(5_000, -1, Int.max_value())
  expect run_race([flat(1_000)], [team]) == run_race([flat(1_000)], [team_at([200])])
}

type Gap = Int where 0 <= it <= 400_000
type AnyCutoff = at(Gap) | behind(Gap) | no_cutoff

fn course_of(drawn: [(AnyRoad, AnyCutoff)]) -> List<Leg> {
  var legs = drawn.map(((road, cutoff)) => Leg {
    stretches: road.stretches(),
    cutoff: match cutoff {
      :at(time_ms) => Cutoff.at_ms(time_ms)
      :behind(gap_ms) => Cutoff.behind_leader_ms(gap_ms / 50)
      :no_cutoff => none
    },
  })

  legs[0].cutoff = none
  legs
}

test "in any race, a team's time is its finish plus the head starts that cutoffs gave it" (
  drawn: [(AnyRoad, AnyCutoff); 3],
  lineups: [[AnyRunner; 3]; 4],
) {
  legs = course_of(drawn)
  teams = lineups.map(lineup => Team { lineup: lineup.map(who => who.runner()) })
  results = run_race(legs, teams)
  expect results == run_race(legs, teams)

  for index, leg in results {
    expect leg.standings.map(standing => standing.team).sorted() == [0, 1, 2, 3]
    expect leg.standings.map(standing => standing.time_ms).is_sorted()

    for standing in leg.standings {
      exchanges = results[1..index + 1].map(earlier => earlier.exchanges[standing.team])
      head_start_ms = exchanges.sum(each_one => each_one.arrived_ms - each_one.left_ms)
      run = leg.runs[standing.team]
      expect standing.time_ms == run.finish_ms + head_start_ms
      expect standing.has_own_sash == (head_start_ms == 0)
      expect standing.road_place == 1 + leg.runs.count(other => other.finish_ms < run.finish_ms)
      check_shelter(run, leg.runs)
      check_splits(run, legs[index].stretches.sum(stretch => stretch.length_m))
    }
  }
}

test "in any race, official times add up, and are less than a second from the exact ones" (
  drawn: [(AnyRoad, AnyCutoff); 3],
  lineups: [[AnyRunner; 3]; 2],
) {
  teams = lineups.map(lineup => Team { lineup: lineup.map(who => who.runner()) })
  results = run_race(course_of(drawn), teams)

  for index, leg in results {
    for standing in leg.standings {
      official = leg.official_times[standing.team]
      so_far = results[..index + 1].map(earlier => earlier.official_times[standing.team])
      expect official.team_time_s == so_far.sum(times => times.leg_time_s)
      expect 0 <= official.team_time_s * 1_000 - standing.time_ms < 1_000
      expect (official.leg_time_s * 1_000 - leg.runs[standing.team].time_ms).abs() < 1_000
    }
  }
}

// Whoever is named as giving shelter passed the same mark first, and by no more than 3 m takes. At
// the slowest that anyone can go, about 0.13 m/s, that's under 24 seconds.
fn check_shelter(run: Run, runs: [Run]) {
  for at, split in run.splits {
    front = runs[split.sheltered_by else continue]
    lead_ms = run.start_ms + split.elapsed_ms - (front.start_ms + front.splits[at].elapsed_ms)
    expect 0 < lead_ms < 24_000
  }
}

fn check_splits(run: Run, length_m: Int) {
  last = run.splits[run.splits.size - 1]
  expect (last.distance_m, last.elapsed_ms) == (length_m, run.time_ms)
  expect 0 <= run.sheltered_ms <= run.time_ms and run.time_ms > 0
  expect (run.spells[0].from_m, run.spells[0].elapsed_ms) == (0, 0)
  expect run.spells.all(spell => spell.from_m < length_m and spell.elapsed_ms < run.time_ms)
}

// Expects each leg's runs to be those of the caller's runners on the caller's road.
fn check_against_model(legs: [Leg], teams: [Team], results: [LegResult]) {
  for index, leg in legs {
    runs = results[index].runs
    entrants = List.filled_by(teams.size, team => {
      Entrant { runner: teams[team].lineup[index], start_ms: runs[team].start_ms }
    })

    expect runs == run_leg_plainly(leg.stretches, entrants)
  }
}

test "in any race, the splits and spells are those of a plain model" (
  drawn: [(AnyRoad, AnyCutoff); 2],
  lineups: [[AnyRunner; 2]; 4],
) {
  legs = course_of(drawn)
  teams = lineups.map(lineup => Team { lineup: lineup.map(who => who.runner()) })
  check_against_model(legs, teams, run_race(legs, teams))
}

test "a full field on long legs agrees with the plain model, and shows every kind of shelter" {
  legs = List.filled_by(2, index => Leg {
    stretches: [0, 30, -20, 5].map(grade_m_per_km => {
      Stretch { length_m: 2_101 + index * 400, grade_m_per_km, headwind_mm_per_s: 1_000 }
    }),
    cutoff: if index == 0 { none } else { Cutoff.behind_leader_ms(60_500) },
  })

  teams = List.filled_by(21, team => Team {
    lineup: List.filled_by(2, leg => Runner {
      pace_ms_per_km: 175_000 + team * (leg * 7 + 1) % 21 * 1_000,
      reserve_m: 200,
      temperament: runner.Temperament.all[team % 3],
    }),
  })

  results = run_race(legs, teams)
  check_against_model(legs, teams, results)

  for leg in results {
    for run in leg.runs { check_shelter(run, leg.runs) }
  }

  splits = results.flat_map(leg => leg.runs.flat_map(run => run.splits))
  expect splits.any(split => split.move is :sheltering and split.sheltered_by is not none)
  expect splits.any(split => split.move is :sheltering and split.sheltered_by is none)
  expect splits.any(split => split.move is not :sheltering and split.sheltered_by is not none)
}

test "a leg's stretches are run in the order that they're given" {
  climb = Stretch { length_m: 1_000, grade_m_per_km: 50 }
  legs = [Leg { stretches: [Stretch { length_m: 1_000 }, climb] }]
  splits = run_race(legs, [team_at([200])])[0].runs[0].splits

  // The climb is run at 4,235 mm/s.
  expect splits.map(split => split.elapsed_ms) == [200_000, 436_128]
}

test "the order of entry makes no difference between teams whose paces differ" {
  legs = List.filled_by(3, index => Leg {
    stretches: [Stretch { length_m: 3_000, headwind_mm_per_s: 2_000 }],
    cutoff: if index == 0 { none } else { Cutoff.behind_leader_ms(1_000) },
  })

  teams = List.filled_by(7, team => Team {
    lineup: List.filled_by(3, leg => Runner {
      pace_ms_per_km: 180_000 + team * (leg + 2) % 7 * 3_000,
      reserve_m: 100,
    }),
  })

  forward = run_race(legs, teams)[2].runs.map(run => run.finish_ms)
  expect run_race(legs, teams.reversed())[2].runs.map(run => run.finish_ms) == forward.reversed()
}
