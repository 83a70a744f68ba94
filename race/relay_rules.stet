// The rules that a whole race obeys, from one leg to the next. Only claims use these. Their numbers
// are written out, and not shared with the code, so that a slip in the code can't change them too.

import ./entries { Leg, Problem, Team }
import ./exchange { Cutoff }
import ./results { LegResult }

pub spec fn is_true_of(problem: Problem, legs: [Leg], teams: [Team]) -> Bool {
  match problem {
    :no_teams => teams.size == 0
    :no_legs => legs.size == 0
    :cutoff_on_first_leg => legs.size > 0 and legs[0].cutoff is not none
    :leg_without_road(leg) => legs.get(leg)?.stretches.size == 0
    :wrong_lineup_size(team, runners, needed) =>
      teams.get(team)?.lineup.size == runners and runners != needed and needed == legs.size
  }
}

pub spec fn has_a_run_for_each(leg: LegResult, team_count: Int) -> Bool {
  leg.runs.size == team_count
    and every run in leg.runs { run.time_ms == run.finish_ms - run.start_ms }
}

// After every leg, a team's time is exactly the sum of its runners' leg times.
pub spec fn has_true_times(results: [LegResult]) -> Bool {
  every index, leg in results {
    every standing in leg.standings {
      standing.time_ms == sum_of_leg_times(results[..index + 1], standing.team)
    }
  }
}

pub spec fn sum_of_leg_times(results: [LegResult], team: Int) -> Int {
  results.sum(leg => leg.runs.get(team)?.time_ms else 0)
}

// After every leg, a team's official time is exactly the sum of its runners' official leg times.
pub spec fn has_official_times_that_add_up(results: [LegResult]) -> Bool {
  every index, leg in results {
    every team, official in leg.official_times {
      official.team_time_s == sum_of_official_leg_times(results[..index + 1], team)
    }
  }
}

pub spec fn sum_of_official_leg_times(results: [LegResult], team: Int) -> Int {
  results.sum(leg => leg.official_times.get(team)?.leg_time_s else 0)
}

// Every official time is less than a second from the exact one, and a team's is never below it.
pub spec fn has_official_times_within_a_second(leg: LegResult) -> Bool {
  leg.official_times.size == leg.runs.size
    and every team, run in leg.runs {
      -1_000 < leg.official_times[team].leg_time_s * 1_000 - run.time_ms < 1_000
    }
    and every standing in leg.standings {
      leg.official_times.get(standing.team) is some(official)
        and 0 <= official.team_time_s * 1_000 - standing.time_ms < 1_000
    }
}

// A team has its own sash until the first exchange at which that wasn't passed.
pub spec fn has_true_sashes(results: [LegResult]) -> Bool {
  every index, leg in results {
    every standing in leg.standings {
      standing.has_own_sash == was_never_cut_off(results[..index + 1], standing.team)
    }
  }
}

pub spec fn was_never_cut_off(results: [LegResult], team: Int) -> Bool {
  every leg in results { leg.exchanges.get(team)?.is_sash_passed else true }
}

// On the road, a team is placed behind just those that reached the end of the leg before it.
pub spec fn has_true_road_places(leg: LegResult) -> Bool {
  every standing in leg.standings {
    leg.runs.get(standing.team) is some(run)
      and standing.road_place == 1 + leg.runs.count(other => other.finish_ms < run.finish_ms)
  }
}

// Being sent off early never gives a team a better time than the race clock showed as it arrived.
pub spec fn gains_nothing_by_cutoffs(leg: LegResult) -> Bool {
  every standing in leg.standings {
    leg.runs.get(standing.team) is some(run) and standing.time_ms >= run.finish_ms
  }
}

// Each runner starts on receiving the sash or at the cutoff, and the exchanges say which it was.
pub spec fn starts_fairly(leg: LegResult, previous: LegResult, cutoff: Cutoff?) -> Bool {
  arrivals_ms = previous.runs.map(run => run.finish_ms)
  leg.exchanges.size == leg.runs.size == arrivals_ms.size and every team, run in leg.runs {
    run.start_ms == exchange.due_to_leave_ms(arrivals_ms[team], arrivals_ms, cutoff)
      and leg.exchanges[team].arrived_ms == arrivals_ms[team]
      and leg.exchanges[team].left_ms == run.start_ms
      and leg.exchanges[team].is_sash_passed == (run.start_ms == arrivals_ms[team])
  }
}
