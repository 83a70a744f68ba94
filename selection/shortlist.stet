// Lists the lineups that are best on paper, where each runner races their leg alone.

import ../race/course { Road }
import ../race/entries { Leg }
import ../race/leg { Entrant, run_leg }
import ../race/runner { Runner }
import ./checks { check_course_and_squad, check_lineup_count }
import ./refusal { Refusal }
import ./rules { is_course_and_squad, is_lineup }
import ./search { Pick, SquadSize, Times, are_the_best, best_lineups }

// What the coach insists on. A runner is known by their squad position.
pub type Condition =
  // This runner has to run this leg.
  | fixed(runner: Size, leg: Size)
  // This runner may not run this leg.
  | barred(runner: Size, leg: Size)

// Returns the `count` lineups with the least paper times, best first, or all that meet the
// conditions if that's fewer. Ties go by squad position on the first leg, then the second, and so
// on. The squad can have up to 20 runners, and the count is from 1 to 100.
export fn shortlist(legs: [Leg], squad: [Runner], count: Int, conditions: [Condition]) -> List<Pick>
    fails Refusal uses nothing {
  claim terminates
  claim succeeds
    == (is_course_and_squad(legs, squad)
      and 1 <= count <= 100
      and are_about(conditions, legs.size, squad.size)
      and is_possible(conditions, legs.size, squad.size))

  claim if succeeds {
    times = paper_times(legs, squad, conditions)
    are_the_best(result, times, count) and allows_just(times, conditions, legs.size, squad.size)
  }

  claim if succeeds {
    result.size > 0 and every pick in result {
      is_lineup(pick.lineup, legs.size, squad.size) and meets(pick.lineup, conditions)
    }
  }

  check_course_and_squad(legs, squad)
  check_lineup_count(count)
  check_conditions(conditions, squad.size, legs.size)

  best_lineups(paper_times(legs, squad, conditions), count)
}

spec fn are_about(conditions: [Condition], legs: Int, runners: Int) -> Bool {
  every condition in conditions {
    match condition {
      :fixed(runner, leg) | :barred(runner, leg) => runner < runners and leg < legs
    }
  }
}

// It meets the conditions on the legs that it has.
spec fn meets(lineup: [Size], conditions: [Condition]) -> Bool {
  every condition in conditions {
    match condition {
      :fixed(runner, leg) => leg >= lineup.size or lineup[leg] == runner
      :barred(runner, leg) => leg >= lineup.size or lineup[leg] != runner
    }
  }
}

spec fn is_possible(conditions: [Condition], legs: Int, runners: Int) -> Bool {
  any lineup: List<Size> {
    is_lineup(lineup, legs, runners) and meets(lineup, conditions)
  }
}

spec fn allows_just(times: Times, conditions: [Condition], legs: Int, runners: Int) -> Bool {
  times.by_leg.size == legs and every lineup: List<Size> {
    times.allows(lineup, legs) == (is_lineup(lineup, legs, runners) and meets(lineup, conditions))
  }
}

fn paper_times(legs: [Leg], squad: [Runner], conditions: [Condition]) -> Times {
  claim allows_just(result, conditions, legs.size, squad.size)
  claim every leg in 0..legs.size {
    every runner in 0..squad.size {
      if result.of(leg, runner) is some(time_ms) {
        time_ms == time_alone_ms(squad[runner], legs[leg])
      }
    }
  }

  by_leg = List.filled_by(legs.size, leg => List<Int?>.filled_by(squad.size, runner => {
    if may_run(runner, leg, conditions) { time_alone_ms(squad[runner], legs[leg]) } else { none }
  }))

  Times { runners: squad.size, by_leg }
}

fn time_alone_ms(runner: Runner, leg: Leg) -> Int {
  run_leg(Road(leg.stretches), [Entrant { runner, start_ms: 0 }])[0].time_ms
}

// To fix a runner to a leg is to bar everyone else from it.
fn may_run(runner: Size, leg: Size, conditions: [Condition]) -> Bool {
  conditions.all(condition => match condition {
    :fixed(who, where_to) => where_to != leg or who == runner
    :barred(who, where_from) => where_from != leg or who != runner
  })
}

fn check_conditions(conditions: [Condition], runners: SquadSize, legs: Size) fails Refusal {
  claim succeeds
    == (are_about(conditions, legs, runners) and is_possible(conditions, legs, runners))
  claim if fails :no_possible_lineup(leg) {
    leg < legs
      and not is_possible(conditions, leg + 1, runners)
      and (leg == 0 or is_possible(conditions, leg, runners))
  }

  for at, condition in conditions {
    match condition {
      :fixed(runner, leg) | :barred(runner, leg) => {
        if runner >= runners { fail :unknown_runner_in_condition(condition: at, runner) }
        if leg >= legs { fail :unknown_leg_in_condition(condition: at, leg) }
      }
    }
  }

  if can_fill(legs, runners, conditions) { return }

  var leg = 0
  while can_fill(leg + 1, runners, conditions) {
    decreases legs - leg
    invariant leg < legs and (leg == 0 or is_possible(conditions, leg, runners))

    leg += 1
  }

  fail :no_possible_lineup(leg)
}

// Whether the first legs can be filled doesn't depend on anyone's time, so it needs no racing.
fn can_fill(legs: Size, runners: SquadSize, conditions: [Condition]) -> Bool {
  claim result == is_possible(conditions, legs, runners)

  by_leg = List.filled_by(legs, leg => List<Int?>.filled_by(runners, runner => {
    if may_run(runner, leg, conditions) { 0 } else { none }
  }))

  times = Times { runners, by_leg }
  not best_lineups(times, 1).is_empty()
}
