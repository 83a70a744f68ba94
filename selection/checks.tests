import ../race/samples { runner_at, runners_at, team_at }
import ./cases { steady_trial }
import ./days { replay }
import ./trial { run_trial }

const ac: List<Size> = [0, 2]

test "a trial that can't be run is refused, with its own reason" {
  trial = steady_trial()
  expect run_trial(trial, [ac, [0, 0]]) fails :runner_twice(lineup: 1, leg: 1, runner: 0)
  expect run_trial(trial, [ac, [0]]) fails :wrong_lineup_size(lineup: 1, runners: 1, legs: 2)
  expect run_trial(trial, [[0, 1, 2]]) fails :wrong_lineup_size(lineup: 0, runners: 3, legs: 2)
  expect run_trial(trial, [ac, [3, 0]]) fails :unknown_runner_in_lineup(
    lineup: 1,
    leg: 0,
    runner: 3,
  )
  expect run_trial(trial, []) fails :wrong_lineup_count(count: 0)
  expect run_trial(trial, List.filled(101, ac)) fails :wrong_lineup_count(count: 101)
  expect run_trial(Trial { ..trial, days: 1 }, List.filled(100, ac)).size == 100
  expect run_trial(Trial { ..trial, days: 0 }, [ac]) fails :wrong_day_count(days: 0)
  expect run_trial(Trial { ..trial, days: 1_001 }, [ac]) fails :wrong_day_count(days: 1_001)
  expect run_trial(Trial { ..trial, target_place: 0 }, [ac]) fails :target_above_first(
    target_place: 0
  )
  expect run_trial(Trial { ..trial, legs: [] }, [[]]) fails :bad_course(:no_legs)

  rivals = trial.rivals + [team_at([200])]
  expect run_trial(Trial { ..trial, rivals }, [ac]) fails :wrong_rival_size(
    rival: 1,
    runners: 1,
    legs: 2,
  )
}

test "a trial's faults are found in order: days, target, rivals, wind, and then the lineups" {
  var trial = Trial {
    ..steady_trial(),
    squad: runners_at([200, 200]),
    rivals: [team_at([200])],
    days: 0,
    target_place: 0,
    wind_spread_mm_per_s: -1,
  }

  expect run_trial(trial, []) fails :wrong_day_count(days: 0)
  trial.days = 1
  expect run_trial(trial, []) fails :target_above_first(target_place: 0)
  trial.target_place = 1
  expect run_trial(trial, []) fails :wrong_rival_size(rival: 0, runners: 1, legs: 2)
  trial.rivals = steady_trial().rivals
  expect run_trial(trial, []) fails :negative_wind_spread(spread: -1)
  trial.wind_spread_mm_per_s = 0
  expect run_trial(trial, []) fails :wrong_lineup_count(count: 0)
}

test "a trial is run with the widest spreads that fit, and refused with any wider" {
  var trial = Trial { ..steady_trial(), wind_spread_mm_per_s: 1_000 }
  trial.squad[2].form_spread_ms_per_km = 40_000
  trial.legs[1].stretches[0].headwind_mm_per_s = -29_000
  expect run_trial(trial, [ac]) succeeds

  trial.wind_spread_mm_per_s = 1_001
  expect run_trial(trial, [ac]) fails :wind_spread_too_wide(leg: 1, stretch: 0, spread: 1_001)

  trial.squad[2].form_spread_ms_per_km = 40_001
  expect run_trial(trial, [ac]) fails :bad_form_spread(runner: 2, spread: 40_001)
}

test "a replay is refused for a day that the trial doesn't have, or a bad lineup" {
  trial = steady_trial()
  expect replay(trial, [0, 2], 2) succeeds
  expect replay(trial, [0, 2], 3) fails :unknown_day(day: 3, days: 3)
  expect replay(trial, [0, 2], -1) fails :unknown_day(day: -1, days: 3)
  expect replay(trial, [0, 0], 0) fails :runner_twice(lineup: 0, leg: 1, runner: 0)
}

test "a replay is refused for its lineup before its day" {
  trial = Trial { ..steady_trial(), squad: runners_at([200, 200]), days: 1 }
  expect replay(trial, [0, 0], 5) fails :runner_twice(lineup: 0, leg: 1, runner: 0)
  expect replay(trial, [0, 1], 5) fails :unknown_day(day: 5, days: 1)
}

test "a form spread is refused if it's negative, or could take a pace past either end" {
  (seconds, most) = each((160, 40_000), (1_199, 1_000), (120, 0))
  spread = each(most + 1, -1, Int.max_value(), Int.min_value())
  runner = Runner { ..runner_at(seconds), form_spread_ms_per_km: most }

  var trial = steady_trial()
  trial.squad[1] = runner
  trial.rivals[0].lineup[1] = runner
  expect replay(trial, [0, 1], 0) succeeds

  trial.rivals[0].lineup[1].form_spread_ms_per_km = spread
  expect replay(trial, [0, 2], 0) fails :bad_rival_form_spread(rival: 0, leg: 1, spread: _)

  trial.squad[1].form_spread_ms_per_km = spread
  expect replay(trial, [0, 2], 0) fails :bad_form_spread(runner: 1, spread: _)
}

test "a wind spread is refused if it's negative, or could take a wind past either end" {
  var trial = Trial { ..steady_trial(), wind_spread_mm_per_s: 1_000 }
  trial.legs[1].stretches.push(Stretch { length_m: 5, headwind_mm_per_s: each(-29_000, 29_000) })
  expect replay(trial, [0, 2], 0) succeeds

  trial.wind_spread_mm_per_s = 1_001
  expect replay(trial, [0, 2], 0) fails :wind_spread_too_wide(leg: 1, stretch: 1, spread: 1_001)

  trial.legs[0].stretches[0].headwind_mm_per_s = 1
  trial.wind_spread_mm_per_s = Int.max_value()
  expect replay(trial, [0, 2], 0) fails :wind_spread_too_wide(leg: 0, stretch: 0, spread: _)

  trial.wind_spread_mm_per_s = -1
  expect replay(trial, [0, 2], 0) fails :negative_wind_spread(spread: -1)
}
