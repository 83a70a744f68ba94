// Checks a request for a shortlist, a trial or a replay, and refuses it for the first fault found.
// A shortlist checks its own conditions, since that takes a search.

import ../race/course { Stretch, Wind }
import ../race/entries { Leg, Team, check_course }
import ../race/runner { Pace, Runner }
import ./days { Trial }
import ./limits { most_days, most_lineups, most_runners }
import ./refusal { Refusal }
import ./rules { is_course_and_squad, is_lineup, is_trial, stays_in_range }

pub fn check_course_and_squad(legs: [Leg], squad: [Runner]) fails Refusal {
  claim succeeds == is_course_and_squad(legs, squad)

  check_course(legs) catch problem { fail :bad_course(problem) }
  if squad.size > most_runners { fail :squad_too_large(runners: squad.size) }
  if squad.size < legs.size { fail :squad_too_small(runners: squad.size, legs: legs.size) }

  if squad.find_where(runner => not has_good_spread(runner)) is some(runner) {
    fail :bad_form_spread(runner, spread: squad[runner].form_spread_ms_per_km)
  }
}

fn has_good_spread(runner: Runner) -> Bool {
  claim never panics
  claim result == stays_in_range(runner)

  (pace, spread) = (runner.pace_ms_per_km, runner.form_spread_ms_per_km)

  // A huge spread fails the first of these, so it can't overflow in the second.
  spread >= 0 and Pace.of(pace - spread) is not none and Pace.of(pace + spread) is not none
}

pub fn check_lineup_count(count: Int) fails Refusal {
  if not (1 <= count <= most_lineups) { fail :wrong_lineup_count(count) }
}

pub fn check_trial(trial: Trial) fails Refusal {
  claim succeeds == is_trial(trial)

  check_course_and_squad(trial.legs, trial.squad)
  if not (1 <= trial.days <= most_days) { fail :wrong_day_count(days: trial.days) }
  if trial.target_place < 1 { fail :target_above_first(target_place: trial.target_place) }

  check_rivals(trial.rivals, trial.legs.size)
  check_wind_spread(trial.legs, trial.wind_spread_mm_per_s)
}

fn check_rivals(rivals: [Team], legs: Size) fails Refusal {
  for rival, team in rivals {
    if team.lineup.size != legs {
      fail :wrong_rival_size(rival, runners: team.lineup.size, legs)
    }

    if team.lineup.find_where(runner => not has_good_spread(runner)) is some(leg) {
      fail :bad_rival_form_spread(rival, leg, spread: team.lineup[leg].form_spread_ms_per_km)
    }
  }
}

fn check_wind_spread(legs: [Leg], spread: Int) fails Refusal {
  if spread < 0 { fail :negative_wind_spread(spread) }

  for at, leg in legs {
    if leg.stretches.find_where(stretch => not has_room_for(spread, stretch)) is some(stretch) {
      fail :wind_spread_too_wide(leg: at, stretch, spread)
    }
  }
}

fn has_room_for(spread: Int, stretch: Stretch) -> Bool {
  stretch.headwind_mm_per_s.abs().checked_add(spread) is some(most) and Wind.of(most) is not none
}

// `index` is where the lineup stands in the caller's list.
pub fn check_lineup(trial: Trial, lineup: [Size], index: Size) fails Refusal {
  claim succeeds == is_lineup(lineup, trial.legs.size, trial.squad.size)

  if lineup.size != trial.legs.size {
    fail :wrong_lineup_size(lineup: index, runners: lineup.size, legs: trial.legs.size)
  }

  for leg, runner in lineup {
    if runner >= trial.squad.size { fail :unknown_runner_in_lineup(lineup: index, leg, runner) }
    if lineup[..leg].has(runner) { fail :runner_twice(lineup: index, leg, runner) }
  }
}
