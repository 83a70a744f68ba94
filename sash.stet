// Runs an ekiden: a road relay whose runners pass a cloth sash.
//
// Teams, runners and legs are known by their positions in the caller's lists, counted from 0.

import ./race/course { Road }
import ./race/entries { Leg, Problem, Team, check_entries }
import ./race/exchange { Cutoff, Exchange }
import ./race/leg { Entrant, run_leg }
import ./race/official { OfficialTimes }
import ./race/rules { is_fair_leg }
import ./race/standings { Standing, Tally, has_ties_in_order, is_ranking, rank }
import ./race/timing { Run }

// These bring in the other exports.
import ./selection/shortlist
import ./selection/trial

pub data LegResult {
  // How each team began this leg. It's empty for the first leg, which begins at the gun.
  exchanges: List<Exchange>,
  // Each team's run.
  runs: List<Run>,
  // The true standings at the end of this leg, with the best first.
  standings: List<Standing>,
  // Each team's times in whole seconds, in the same order as the runs.
  official_times: List<OfficialTimes>,
}

// Runs the whole race, and returns a result for each leg. The last one has the final standings.
export fn run_race(legs: [Leg], teams: [Team]) -> List<LegResult> fails Problem uses nothing {
  claim terminates
  claim succeeds
    == (teams.size > 0
      and legs.size > 0
      and legs[0].cutoff is none
      and legs.all(leg => leg.stretches.size > 0)
      and teams.all(team => team.lineup.size == legs.size))

  claim if fails problem { is_true_of(problem, legs, teams) }

  claim if succeeds { result.size == legs.size }
  claim if succeeds {
    every leg in result { has_a_run_for_each(leg, teams.size) }
  }

  claim if succeeds {
    result[0].exchanges.is_empty() and every run in result[0].runs { run.start_ms == 0 }
  }

  claim if succeeds {
    every index in 1..legs.size {
      starts_fairly(result[index], result[index - 1], legs[index].cutoff)
    }
  }

  claim if succeeds {
    every leg in result {
      is_ranking(leg.standings, teams.size)
        and has_ties_in_order(leg.standings)
        and has_true_road_places(leg)
    }
  }

  // What's reported is what the caller's runners did on the caller's road.
  claim if succeeds {
    every index, leg in result {
      is_fair_leg(leg.runs, teams.map(team => team.lineup[index]), legs[index].stretches)
    }
  }

  claim if succeeds { has_true_times(result) and has_true_sashes(result) }
  claim if succeeds {
    every leg in result { gains_nothing_by_cutoffs(leg) }
  }

  claim if succeeds { has_official_times_that_add_up(result) }
  claim if succeeds {
    every leg in result { has_official_times_within_a_second(leg) }
  }

  check_entries(legs, teams)

  var results = List<LegResult>(), tallies = List.filled(teams.size, Tally {})
  for index, leg in legs {
    invariant results.size == index and tallies.size == teams.size
    invariant every team, tally in tallies { tally.time_ms == sum_of_leg_times(results, team) }
    invariant every team, tally in tallies {
      tally.has_own_sash == was_never_cut_off(results, team)
    }

    invariant has_true_times(results) and has_true_sashes(results)
    invariant every earlier in results { has_true_road_places(earlier) }
    invariant every earlier in results { gains_nothing_by_cutoffs(earlier) }
    invariant if results.last() is some(latest) {
      every team, tally in tallies { tally.time_ms >= latest.runs[team].finish_ms }
    }

    invariant has_official_times_that_add_up(results)
    invariant every earlier in results { has_official_times_within_a_second(earlier) }
    invariant every team, tally in tallies {
      0 <= sum_of_official_leg_times(results, team) * 1_000 - tally.time_ms < 1_000
    }

    exchanges: List<Exchange> = match results.last() {
      some(previous) => exchange.hand_over(previous.runs.map(run => run.finish_ms), leg.cutoff)
      none => []
    }

    entrants = List.filled_by(teams.size, team => Entrant {
      runner: teams[team].lineup[index],
      start_ms: if index == 0 { 0 } else { exchanges[team].left_ms },
    })

    runs = run_leg(Road(leg.stretches), entrants)
    prove entrants.map(entrant => entrant.runner) == teams.map(team => team.lineup[index])
    tallies = List.filled_by(teams.size, team => {
      was_cut_off = index > 0 and not exchanges[team].is_sash_passed
      tallies[team].after(runs[team], was_cut_off)
    })

    official_times = List.filled_by(teams.size, team => {
      OfficialTimes(runs[team].time_ms, tallies[team].time_ms)
    })

    results.push(LegResult { exchanges, runs, standings: rank(tallies), official_times })
  }

  results
}

spec fn is_true_of(problem: Problem, legs: [Leg], teams: [Team]) -> Bool {
  match problem {
    :no_teams => teams.size == 0
    :no_legs => legs.size == 0
    :cutoff_on_first_leg => legs.size > 0 and legs[0].cutoff is not none
    :leg_without_road(leg) => legs.get(leg)?.stretches.size == 0
    :wrong_lineup_size(team, runners, needed) =>
      teams.get(team)?.lineup.size == runners and runners != needed and needed == legs.size
  }
}

spec fn has_a_run_for_each(leg: LegResult, team_count: Int) -> Bool {
  leg.runs.size == team_count
    and every run in leg.runs { run.time_ms == run.finish_ms - run.start_ms }
}

// After every leg, a team's time is exactly the sum of its runners' leg times.
spec fn has_true_times(results: [LegResult]) -> Bool {
  every index, leg in results {
    every standing in leg.standings {
      standing.time_ms == sum_of_leg_times(results[..index + 1], standing.team)
    }
  }
}

spec fn sum_of_leg_times(results: [LegResult], team: Int) -> Int {
  results.sum(leg => leg.runs.get(team)?.time_ms else 0)
}

// After every leg, a team's official time is exactly the sum of its runners' official leg times.
spec fn has_official_times_that_add_up(results: [LegResult]) -> Bool {
  every index, leg in results {
    every team, official in leg.official_times {
      official.team_time_s == sum_of_official_leg_times(results[..index + 1], team)
    }
  }
}

spec fn sum_of_official_leg_times(results: [LegResult], team: Int) -> Int {
  results.sum(leg => leg.official_times.get(team)?.leg_time_s else 0)
}

// Every official time is less than a second from the exact one, and a team's is never below it.
spec fn has_official_times_within_a_second(leg: LegResult) -> Bool {
  leg.official_times.size == leg.runs.size
    and every team, run in leg.runs {
      -1_000 < leg.official_times[team].leg_time_s * 1_000 - run.time_ms < 1_000
    }
    and every standing in leg.standings {
      leg.official_times.get(standing.team) is some(official)
        and 0 <= official.team_time_s * 1_000 - standing.time_ms < 1_000
    }
}

// A team has its own sash until the first exchange at which that wasn't passed.
spec fn has_true_sashes(results: [LegResult]) -> Bool {
  every index, leg in results {
    every standing in leg.standings {
      standing.has_own_sash == was_never_cut_off(results[..index + 1], standing.team)
    }
  }
}

spec fn was_never_cut_off(results: [LegResult], team: Int) -> Bool {
  every leg in results { leg.exchanges.get(team)?.is_sash_passed else true }
}

// On the road, a team is placed behind just those that reached the end of the leg before it.
spec fn has_true_road_places(leg: LegResult) -> Bool {
  every standing in leg.standings {
    leg.runs.get(standing.team) is some(run)
      and standing.road_place == 1 + leg.runs.count(other => other.finish_ms < run.finish_ms)
  }
}

// Being sent off early never gives a team a better time than the race clock showed as it arrived.
spec fn gains_nothing_by_cutoffs(leg: LegResult) -> Bool {
  every standing in leg.standings {
    leg.runs.get(standing.team) is some(run) and standing.time_ms >= run.finish_ms
  }
}

// Each runner starts on receiving the sash or at the cutoff, and the exchanges say which it was.
spec fn starts_fairly(leg: LegResult, previous: LegResult, cutoff: Cutoff?) -> Bool {
  arrivals_ms = previous.runs.map(run => run.finish_ms)
  leg.exchanges.size == leg.runs.size == arrivals_ms.size and every team, run in leg.runs {
    run.start_ms == exchange.due_to_leave_ms(arrivals_ms[team], arrivals_ms, cutoff)
      and leg.exchanges[team].arrived_ms == arrivals_ms[team]
      and leg.exchanges[team].left_ms == run.start_ms
      and leg.exchanges[team].is_sash_passed == (run.start_ms == arrivals_ms[team])
  }
}
