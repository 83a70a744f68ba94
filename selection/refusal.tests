test "each reason is put in words" {
  expect "{Refusal.bad_course(:leg_without_road(leg: 2))}" == "the leg at index 2 has no stretches"
  expect "{Refusal.squad_too_large(runners: 21)}" == "the squad has 21 runners, and the most is 20"
  expect "{Refusal.squad_too_small(runners: 1, legs: 2)}"
    == "the team has a squad of 1, and the course needs 2"
  expect "{Refusal.wrong_lineup_count(count: 0)}" == "there can be 1 to 100 lineups, and not 0"
  expect "{Refusal.bad_form_spread(runner: 2, spread: -1)}"
    == "the squad's runner at index 2 has a form spread of -1, which is negative"
  expect "{Refusal.bad_rival_form_spread(rival: 3, leg: 1, spread: 90_000)}"
    == "the runner at index 1 of the rival at index 3 has a form spread of 90000, "
      + "which could take their pace out of its range"
  expect "{Refusal.negative_wind_spread(spread: -5)}" == "the wind spread of -5 is negative"
  expect "{Refusal.wind_spread_too_wide(leg: 1, stretch: 4, spread: 1_001)}"
    == "a spread of 1001 could take the wind out of its range, "
      + "on the stretch at index 4 of the leg at index 1"
  expect "{Refusal.wrong_day_count(days: 0)}" == "there can be 1 to 1000 days, and not 0"
  expect "{Refusal.target_above_first(target_place: 0)}"
    == "the target place has to be 1 or more, and not 0"
  expect "{Refusal.unknown_day(day: 7, days: 3)}" == "there's no day at index 7 in a trial of 3"
  expect "{Refusal.wrong_rival_size(rival: 0, runners: 3, legs: 2)}"
    == "the rival at index 0 has a lineup of 3, and the course needs 2"
  expect "{Refusal.wrong_lineup_size(lineup: 4, runners: 1, legs: 2)}"
    == "the lineup at index 4 has a size of 1, and the course needs 2"
  expect "{Refusal.unknown_runner_in_lineup(lineup: 4, leg: 1, runner: 3)}"
    == "the lineup at index 4 has runner 3 on leg 1, who isn't in the squad"
  expect "{Refusal.runner_twice(lineup: 4, leg: 1, runner: 0)}"
    == "the lineup at index 4 has runner 0 for a second time on leg 1"
}
