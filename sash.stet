// Runs an ekiden: a road relay whose runners pass a cloth sash.
//
// Teams, runners and legs are known by their positions in the caller's lists, counted from 0.

import ./race/course { Road }
import ./race/entries { Leg, Problem, Team, check_entries }
import ./race/exchange { Exchange }
import ./race/leg { Entrant, run_leg }
import ./race/official { OfficialTimes }
import ./race/relay_rules {
  gains_nothing_by_cutoffs, has_a_run_for_each, has_official_times_that_add_up,
  has_official_times_within_a_second, has_true_road_places, has_true_sashes, has_true_times,
  is_true_of, starts_fairly, sum_of_leg_times, sum_of_official_leg_times, was_never_cut_off,
}
import ./race/results { LegResult }
import ./race/rules { is_fair_leg }
import ./race/standings { Tally, has_ties_in_order, is_ranking, rank }

// These bring in the other exports: `shortlist`, `run_trial` and `replay`.
import ./selection/shortlist
import ./selection/trial

// Runs the whole race, and returns a result for each leg. The last one has the final standings.
export fn run_race(legs: [Leg], teams: [Team]) -> List<LegResult> fails Problem uses nothing {
  claim terminates
  claim succeeds
    == (teams.size > 0
      and legs.size > 0
      and legs[0].cutoff is none
      and legs.all(leg => leg.stretches.size > 0)
      and teams.all(team => team.lineup.size == legs.size))

  claim if fails problem { is_true_of(problem, legs, teams) }

  claim if succeeds { result.size == legs.size }
  claim if succeeds {
    every leg in result { has_a_run_for_each(leg, teams.size) }
  }

  claim if succeeds {
    result[0].exchanges.is_empty() and every run in result[0].runs { run.start_ms == 0 }
  }

  claim if succeeds {
    every index in 1..legs.size {
      starts_fairly(result[index], result[index - 1], legs[index].cutoff)
    }
  }

  claim if succeeds {
    every leg in result {
      is_ranking(leg.standings, teams.size)
        and has_ties_in_order(leg.standings)
        and has_true_road_places(leg)
    }
  }

  // What's reported is what the caller's runners did on the caller's road.
  claim if succeeds {
    every index, leg in result {
      is_fair_leg(leg.runs, teams.map(team => team.lineup[index]), legs[index].stretches)
    }
  }

  claim if succeeds { has_true_times(result) and has_true_sashes(result) }
  claim if succeeds {
    every leg in result { gains_nothing_by_cutoffs(leg) }
  }

  claim if succeeds { has_official_times_that_add_up(result) }
  claim if succeeds {
    every leg in result { has_official_times_within_a_second(leg) }
  }

  check_entries(legs, teams)

  var results = List<LegResult>(), tallies = List.filled(teams.size, Tally {})
  for index, leg in legs {
    invariant results.size == index and tallies.size == teams.size
    invariant every team, tally in tallies { tally.time_ms == sum_of_leg_times(results, team) }
    invariant every team, tally in tallies {
      tally.has_own_sash == was_never_cut_off(results, team)
    }

    invariant has_true_times(results) and has_true_sashes(results)
    invariant every earlier in results { has_true_road_places(earlier) }
    invariant every earlier in results { gains_nothing_by_cutoffs(earlier) }
    invariant if results.last() is some(latest) {
      every team, tally in tallies { tally.time_ms >= latest.runs[team].finish_ms }
    }

    invariant has_official_times_that_add_up(results)
    invariant every earlier in results { has_official_times_within_a_second(earlier) }
    invariant every team, tally in tallies {
      0 <= sum_of_official_leg_times(results, team) * 1_000 - tally.time_ms < 1_000
    }

    exchanges: List<Exchange> = match results.last() {
      some(previous) => exchange.hand_over(previous.runs.map(run => run.finish_ms), leg.cutoff)
      none => []
    }

    entrants = List.filled_by(teams.size, team => Entrant {
      runner: teams[team].lineup[index],
      start_ms: if index == 0 { 0 } else { exchanges[team].left_ms },
    })

    runs = run_leg(Road(leg.stretches), entrants)
    prove entrants.map(entrant => entrant.runner) == teams.map(team => team.lineup[index])
    tallies = List.filled_by(teams.size, team => {
      was_cut_off = index > 0 and not exchanges[team].is_sash_passed
      tallies[team].after(runs[team], was_cut_off)
    })

    official_times = List.filled_by(teams.size, team => {
      OfficialTimes(runs[team].time_ms, tallies[team].time_ms)
    })

    results.push(LegResult { exchanges, runs, standings: rank(tallies), official_times })
  }

  results
}
