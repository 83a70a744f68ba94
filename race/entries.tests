import ../sash { run_race }
import ./samples { flat, team_at }

test "a race that can't be run is refused, with the reason" {
  pair = team_at([200, 200])
  expect run_race([flat(1_000)], []) fails :no_teams
  expect run_race([], [pair]) fails :no_legs
  expect run_race([flat(1_000, cutoff: :at_ms(5)), flat(1_000)], [pair]) fails :cutoff_on_first_leg
  expect run_race([flat(1_000), Leg { stretches: [] }], [pair]) fails :leg_without_road(leg: 1)
  expect run_race([flat(1_000), flat(1_000)], [pair, team_at([200])]) fails :wrong_lineup_size(
    team: 1,
    runners: 1,
    legs: 2,
  )
  expect run_race([flat(1_000)], [pair]) fails :wrong_lineup_size(team: 0, runners: 2, legs: 1)
}

test "a race's faults are found in order: no teams, the cutoff, the road, and then the lineups" {
  expect run_race([], []) fails :no_teams

  (no_road, nobody) = (Leg { stretches: [] }, team_at([]))
  expect run_race([flat(1_000, cutoff: :at_ms(5)), no_road], [nobody]) fails :cutoff_on_first_leg
  expect run_race([flat(1_000), no_road], [nobody]) fails :leg_without_road(leg: 1)
}

test "each reason is put in words" {
  expect "{Problem.no_teams}" == "the race has no teams"
  expect "{Problem.no_legs}" == "the course has no legs"
  expect "{Problem.cutoff_on_first_leg}"
    == "the first leg starts at the gun, so it can't have a cutoff"
  expect "{Problem.leg_without_road(leg: 2)}" == "the leg at index 2 has no stretches"
  expect "{Problem.wrong_lineup_size(team: 1, runners: 4, legs: 5)}"
    == "the team at index 1 has a lineup of 4, and the course needs 5"
}
