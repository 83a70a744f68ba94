// The legs and the teams that a caller enters for a race, and what can be wrong with them.

import ./course { Stretch }
import ./exchange { Cutoff }
import ./runner { Runner }

pub data Leg {
  // The road, in the order that it's run.
  stretches: List<Stretch>,
  // The cutoff at the exchange where this leg begins. The first leg can't have one.
  cutoff: Cutoff? = none,
}

pub data Team {
  // One runner for each leg, in order.
  lineup: List<Runner>,
}

// Why a race can't be run.
pub type Problem =
  | no_teams
  | no_legs
  | cutoff_on_first_leg
  | leg_without_road(leg: Size)
  | wrong_lineup_size(team: Size, runners: Size, legs: Size)

Problem is Shown {
  fn text(self) -> Text {
    match self {
      :no_teams => "the race has no teams"
      :no_legs => "the course has no legs"
      :cutoff_on_first_leg => "the first leg starts at the gun, so it can't have a cutoff"
      :leg_without_road(leg) => "the leg at index {leg} has no stretches"
      :wrong_lineup_size(team, runners, legs) =>
        "the team at index {team} has a lineup of {runners}, and the course needs {legs}"
    }
  }
}

pub fn check_entries(legs: [Leg], teams: [Team]) fails Problem {
  if teams.is_empty() { fail :no_teams }
  check_course(legs)

  if teams.find_where(team => team.lineup.size != legs.size) is some(team) {
    fail :wrong_lineup_size(team, runners: teams[team].lineup.size, legs: legs.size)
  }
}

pub fn check_course(legs: [Leg]) fails Problem {
  if legs.is_empty() { fail :no_legs }
  if legs[0].cutoff is not none { fail :cutoff_on_first_leg }

  if legs.find_where(leg => leg.stretches.is_empty()) is some(leg) { fail :leg_without_road(leg) }
}
