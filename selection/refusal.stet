// What's wrong with a request for a shortlist, a trial or a replay.

import ../race/entries { Problem }
import ./limits { most_days, most_lineups, most_runners }

// Why there can't be a shortlist, a trial or a replay.
pub type Refusal =
  // No race can be run on the course.
  | bad_course(Problem)
  | squad_too_large(runners: Size)
  | squad_too_small(runners: Size, legs: Size)
  // A spread is bad if it's negative, or could take the pace or the wind out of its range.
  | bad_form_spread(runner: Size, spread: Int)
  | bad_rival_form_spread(rival: Size, leg: Size, spread: Int)
  | negative_wind_spread(spread: Int)
  | wind_spread_too_wide(leg: Size, stretch: Size, spread: Int)
  | wrong_lineup_count(count: Int)
  | unknown_runner_in_condition(condition: Size, runner: Size)
  | unknown_leg_in_condition(condition: Size, leg: Size)
  // The legs before this one can be filled, but not along with it.
  | no_possible_lineup(leg: Size)
  | wrong_day_count(days: Int)
  | target_above_first(target_place: Int)
  | unknown_day(day: Int, days: Int)
  | wrong_rival_size(rival: Size, runners: Size, legs: Size)
  | wrong_lineup_size(lineup: Size, runners: Size, legs: Size)
  | unknown_runner_in_lineup(lineup: Size, leg: Size, runner: Size)
  // The leg is the second that the runner has.
  | runner_twice(lineup: Size, leg: Size, runner: Size)

Refusal is Shown {
  fn text(self) -> Text {
    match self {
      :bad_course(problem) => "{problem}"
      :squad_too_large(runners) => "the squad has {runners} runners, and the most is {most_runners}"
      :squad_too_small(runners, legs) =>
        "the team has a squad of {runners}, and the course needs {legs}"
      :bad_form_spread(runner, spread) =>
        "the squad's runner at index {runner} has {form_spread_text(spread)}"
      :bad_rival_form_spread(rival, leg, spread) =>
        "the runner at index {leg} of the rival at index {rival} has {form_spread_text(spread)}"
      :negative_wind_spread(spread) => "the wind spread of {spread} is negative"
      :wind_spread_too_wide(leg, stretch, spread) =>
        "a spread of {spread} could take the wind out of its range, "
          + "on the stretch at index {stretch} of the leg at index {leg}"
      :wrong_lineup_count(count) => "there can be 1 to {most_lineups} lineups, and not {count}"
      :unknown_runner_in_condition(condition, runner) =>
        "the condition at index {condition} names runner {runner}, who isn't in the squad"
      :unknown_leg_in_condition(condition, leg) =>
        "the condition at index {condition} names leg {leg}, which isn't on the course"
      :no_possible_lineup(leg) =>
        "no lineup is possible: the conditions leave too few runners for the legs up to index {leg}"
      :wrong_day_count(days) => "there can be 1 to {most_days} days, and not {days}"
      :target_above_first(target_place) =>
        "the target place has to be 1 or more, and not {target_place}"
      :unknown_day(day, days) => "there's no day at index {day} in a trial of {days}"
      :wrong_rival_size(rival, runners, legs) =>
        "the rival at index {rival} has a lineup of {runners}, and the course needs {legs}"
      :wrong_lineup_size(lineup, runners, legs) =>
        "the lineup at index {lineup} has a size of {runners}, and the course needs {legs}"
      :unknown_runner_in_lineup(lineup, leg, runner) =>
        "the lineup at index {lineup} has runner {runner} on leg {leg}, who isn't in the squad"
      :runner_twice(lineup, leg, runner) =>
        "the lineup at index {lineup} has runner {runner} for a second time on leg {leg}"
    }
  }
}

fn form_spread_text(spread: Int) -> Text {
  fault = if spread < 0 { "is negative" } else { "could take their pace out of its range" }
  "a form spread of {spread}, which {fault}"
}
