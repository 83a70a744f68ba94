// Runs an ekiden: a road relay whose runners pass a cloth sash.
//
// Teams and legs are known by their positions in the caller's lists, counted from 0.

import ./race/course { Road, Stretch }
import ./race/exchange { Cutoff, Exchange }
import ./race/leg { Entrant, run_leg }
import ./race/runner { Runner }
import ./race/standings { Standing, Tally, rank }
import ./race/timing { Run }

pub data Leg {
  // The road, in the order that it's run.
  stretches: List<Stretch>,
  // The cutoff at the exchange where this leg begins. The first leg can't have one.
  cutoff: Cutoff? = none,
}

pub data Team {
  // One runner for each leg, in order.
  lineup: List<Runner>,
}

pub data LegResult {
  // How each team began this leg. It's empty for the first leg, which begins at the gun.
  exchanges: List<Exchange>,
  // Each team's run.
  runs: List<Run>,
  // The true standings at the end of this leg, with the best first.
  standings: List<Standing>,
}

// Why a race can't be run.
pub type Problem =
  | no_teams
  | no_legs
  | cutoff_on_first_leg
  | leg_without_road(leg: Size)
  | wrong_lineup_size(team: Size, runners: Size, legs: Size)

Problem is Shown {
  fn text(self) -> Text {
    match self {
      :no_teams => "the race has no teams"
      :no_legs => "the course has no legs"
      :cutoff_on_first_leg => "the first leg starts at the gun, so it can't have a cutoff"
      :leg_without_road(leg) => "the leg at index {leg} has no stretches"
      :wrong_lineup_size(team, runners, legs) =>
        "the team at index {team} has a lineup of {runners}, and the course needs {legs}"
    }
  }
}

// Runs the whole race, and returns a result for each leg. The last one has the final standings.
export fn run_race(legs: [Leg], teams: [Team]) -> List<LegResult> fails Problem {
  check_entries(legs, teams)

  var results = List<LegResult>(), tallies = List.filled(teams.size, Tally {})
  for index, leg in legs {
    exchanges: List<Exchange> = match results.last() {
      some(previous) => exchange.hand_over(previous.runs.map(run => run.finish_ms), leg.cutoff)
      none => []
    }

    entrants = List.filled_by(teams.size, team => Entrant {
      runner: teams[team].lineup[index],
      start_ms: if index == 0 { 0 } else { exchanges[team].left_ms },
    })

    runs = run_leg(Road(leg.stretches), entrants)
    tallies = List.filled_by(teams.size, team => {
      was_cut_off = index > 0 and not exchanges[team].is_sash_passed
      tallies[team].after(runs[team], was_cut_off)
    })

    results.push(LegResult { exchanges, runs, standings: rank(tallies) })
  }

  results
}

fn check_entries(legs: [Leg], teams: [Team]) fails Problem {
  if teams.is_empty() { fail :no_teams }
  if legs.is_empty() { fail :no_legs }
  if legs[0].cutoff is not none { fail :cutoff_on_first_leg }

  if legs.find_where(leg => leg.stretches.is_empty()) is some(leg) { fail :leg_without_road(leg) }

  if teams.find_where(team => team.lineup.size != legs.size) is some(team) {
    fail :wrong_lineup_size(team, runners: teams[team].lineup.size, legs: legs.size)
  }
}
