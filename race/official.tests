import ../sash { run_race }
import ./entries { Leg }
import ./results { LegResult }
import ./samples { flat, team_at }

fn race(legs: [Leg], paces_s: [List<Int>]) -> List<LegResult> {
  run_race(legs, paces_s.map(seconds => team_at(seconds)))
}

fn exact_ms(results: [LegResult], team: Size) -> List<Int> {
  results.map(leg => leg.runs[team].time_ms)
}

// For each leg, the official leg time and then the team's.
fn official_s(results: [LegResult], team: Size) -> List<(Int, Int)> {
  results.map(leg => (leg.official_times[team].leg_time_s, leg.official_times[team].team_time_s))
}

fn teams_and_places(leg: LegResult) -> List<(Size, Int)> {
  leg.standings.map(standing => (standing.team, standing.place))
}

test "a whole second stays, and a millisecond more is rounded up" {
  (pace_s, time_ms, time_s) = each((200, 200_000, 200), (189, 189_001, 190))
  results = race([flat(1_000)], [[pace_s]])
  expect exact_ms(results, 0) == [time_ms]
  expect official_s(results, 0) == [(time_s, time_s)]
}

test "a fraction on a later leg is rounded up, for the runner and the team" {
  results = race([flat(1_000), flat(1_002)], [[200, 200]])
  expect exact_ms(results, 0) == [200_000, 200_400]
  expect official_s(results, 0) == [(200, 200), (201, 401)]
}

test "two fractions that come to more than a second are both rounded up" {
  results = race([flat(1_003), flat(1_004)], [[200, 200]])
  expect exact_ms(results, 0) == [200_600, 200_800]
  expect official_s(results, 0) == [(201, 201), (201, 402)]
}

test "after a cutoff start, official times are true times and not the race clock's" {
  legs = [flat(1_000), flat(2_001, cutoff: :behind_leader_ms(60_000))]
  results = race(legs, [[250, 160], [160, 200]])
  expect not results[1].exchanges[0].is_sash_passed
  expect results[1].runs[0].finish_ms < results[1].runs[1].finish_ms
  expect teams_and_places(results[1]) == [(1, 1), (0, 2)]
  expect official_s(results, 0) == [(250, 250), (321, 571)]
  expect official_s(results, 1) == [(160, 160), (401, 561)]
}

test "teams with the same official time are placed by their exact times" {
  results = race([flat(1_000), flat(1_001)], [[160, 250], [250, 160]])
  expect official_s(results, 0) == [(160, 160), (251, 411)]
  expect official_s(results, 1) == [(250, 250), (161, 411)]
  expect teams_and_places(results[1]) == [(1, 1), (0, 2)]
  expect results[1].standings.map(standing => standing.time_ms) == [410_160, 410_250]
}

test "teams with the same exact time share a place, in their order of entry" {
  results = race([flat(1_000), flat(1_000)], [[160, 250], [250, 160]])
  expect results[1].official_times.map(official => official.team_time_s) == [410, 410]
  expect teams_and_places(results[1]) == [(0, 1), (1, 1)]
}

test "a leg time is rounded down where the legs wouldn't otherwise add up to the team's time" {
  results = race(List.filled(5, flat(1_002)), [[200, 200, 200, 200, 200]])
  expect exact_ms(results, 0) == List.filled(5, 200_400)
  expect official_s(results, 0) == [(201, 201), (200, 401), (201, 602), (200, 802), (200, 1_002)]
}

test "a leg of whole seconds is never changed by a fraction before it" {
  results = race([flat(1_002), flat(1_000)], [[200, 200]])
  expect official_s(results, 0) == [(201, 201), (200, 401)]
}

test "a leg that ends within the second that it began in adds nothing" {
  results = race([flat(1), flat(1)], [[200, 200]])
  expect exact_ms(results, 0) == [200, 200]
  expect official_s(results, 0) == [(1, 1), (0, 1)]
}
