// What's wrong with a request for a shortlist or a trial, and the checks that both make.

import ../race/runner { Runner }
import ../sash { Leg, Problem, check_course }
import ./search { most_runners }

pub const most_lineups = 100

// Why there can't be a shortlist, a trial or a replay.
pub type Refusal =
  // No race can be run on the course.
  | bad_course(Problem)
  | squad_too_large(runners: Size)
  | squad_too_small(runners: Size, legs: Size)
  | wrong_lineup_count(count: Int)
  | unknown_runner_in_condition(condition: Size, runner: Size)
  | unknown_leg_in_condition(condition: Size, leg: Size)
  // The legs before this one can be filled, but not along with it.
  | no_possible_lineup(leg: Size)

Refusal is Shown {
  fn text(self) -> Text {
    match self {
      :bad_course(problem) => "{problem}"
      :squad_too_large(runners) => "the squad has {runners} runners, and the most is {most_runners}"
      :squad_too_small(runners, legs) =>
        "the team has a squad of {runners}, and the course needs {legs}"
      :wrong_lineup_count(count) => "there can be 1 to {most_lineups} lineups, and not {count}"
      :unknown_runner_in_condition(condition, runner) =>
        "the condition at index {condition} names runner {runner}, who isn't in the squad"
      :unknown_leg_in_condition(condition, leg) =>
        "the condition at index {condition} names leg {leg}, which isn't on the course"
      :no_possible_lineup(leg) =>
        "no lineup is possible: the conditions leave too few runners for the legs up to index {leg}"
    }
  }
}

pub fn check_course_and_squad(legs: [Leg], squad: [Runner]) fails Refusal {
  check_course(legs) catch problem { fail :bad_course(problem) }
  if squad.size > most_runners { fail :squad_too_large(runners: squad.size) }
  if squad.size < legs.size { fail :squad_too_small(runners: squad.size, legs: legs.size) }
}

pub fn check_lineup_count(count: Int) fails Refusal {
  if not (1 <= count <= most_lineups) { fail :wrong_lineup_count(count) }
}
