test "each reason is put in words" {
  expect "{Refusal.bad_course(:leg_without_road(leg: 2))}" == "the leg at index 2 has no stretches"
  expect "{Refusal.squad_too_large(runners: 21)}" == "the squad has 21 runners, and the most is 20"
  expect "{Refusal.squad_too_small(runners: 1, legs: 2)}"
    == "the team has a squad of 1, and the course needs 2"
  expect "{Refusal.wrong_lineup_count(count: 0)}" == "there can be 1 to 100 lineups, and not 0"
}
