// Finds the lineups with the least total times, without listing the rest. Twenty runners have over
// 600 billion lineups for ten legs, but there are only a million sets of them.

part search_proof

import ./limits { most_runners }
import ./rules { is_lineup }

pub type SquadSize = Int where 0 <= it <= most_runners

// For each leg, each runner's time on it, or none if they may not run it.
pub data Times { runners: SquadSize, by_leg: List<List<Int?>> }
  where by_leg.all(times => times.size == runners)

pub data Pick {
  // A squad position for each leg.
  lineup: List<Size>,
  // The sum of its runners' times, each racing their leg alone.
  paper_time_ms: Int,
}

pub spec fn Times.of(self, leg: Int, runner: Int) -> Int? { try (try @by_leg.get(leg)).get(runner) }

// The lineup fills this many legs from the first, each with a different runner who may run it.
pub spec fn Times.allows(self, lineup: [Size], legs: Int) -> Bool {
  is_lineup(lineup, legs, @runners) and every leg, runner in lineup { @of(leg, runner) is not none }
}

pub spec fn Times.total_ms(self, lineup: [Size]) -> Int {
  last = lineup.last() else return 0
  @total_ms(lineup[..lineup.size - 1]) + (@of(lineup.size - 1, last) else 0)
}

pub spec fn is_better(a_ms: Int, a: [Size], b_ms: Int, b: [Size]) -> Bool {
  a_ms < b_ms or (a_ms == b_ms and a < b)
}

// The picks are allowed, truly timed and in order. Any other lineup is left out only if there are
// enough picks, and all of them are better.
pub spec fn are_the_best(picks: [Pick], times: Times, count: Int) -> Bool {
  picks.size <= count
    and every pick in picks {
      times.allows(pick.lineup, times.by_leg.size)
        and pick.paper_time_ms == times.total_ms(pick.lineup)
    }
    and every i, later in picks {
      every j in 0..i {
        is_better(picks[j].paper_time_ms, picks[j].lineup, later.paper_time_ms, later.lineup)
      }
    }
    and every other: List<Size> {
      if times.allows(other, times.by_leg.size) and every pick in picks { pick.lineup != other } {
        picks.size == count and every pick in picks {
          is_better(pick.paper_time_ms, pick.lineup, times.total_ms(other), other)
        }
      }
    }
}

// A set of runners, with a bit for each squad position.
type Runners = u32

fn has(set: Runners, runner: SquadSize) -> Bool { ((set >> runner) & 1) == 1 }

fn plus(set: Runners, runner: SquadSize) -> Runners {
  claim result >= set
  claim if not has(set, runner) { result > set and result.count_ones() == set.count_ones() + 1 }
  claim every other in 0..=20 { has(result, other) == (other == runner or has(set, other)) }
  claim every size in 0..=20 {
    if runner < size and set < 1 << size { result < 1 << size }
  }

  set | (u32(1) << runner)
}

// A lineup for the first few legs.
data Draft {
  lineup: List<Size>,
  used: Runners,
  so_far_ms: Int,
  // The total time of the best lineup that begins like this.
  best_ms: Int,
}

// Returns the best lineups in order, or all that exist if that's fewer. Of lineups with equal
// times, the better has the lower squad position on the first leg where they differ.
pub fn best_lineups(times: Times, count: Size) -> List<Pick> {
  proved require count > 0
  claim are_the_best(result, times, count)

  rest_ms = least_times_to_finish(times)
  prove every other: List<Size> {
    if times.allows(other, times.by_leg.size) { rest_ms[0] is not none }
  } by {
    each_beginning_is_viable(other, 0, times, rest_ms)
  }

  best_ms = rest_ms[0] else return []

  // Each draft leads to a lineup of just its best time. So once enough drafts are better than
  // another, nothing that begins like that one can make the list.
  var drafts: List<Draft> = [Draft { lineup: [], used: 0, so_far_ms: 0, best_ms }]
  for leg in 0..times.by_leg.size {
    invariant drafts.size <= count and are_in_order(drafts)
    invariant every draft in drafts { draft.is_true(leg, times, rest_ms) }
    invariant every other: List<Size> {
      if times.allows(other, times.by_leg.size) {
        account_for(drafts, other[..leg], count, times, rest_ms)
      }
    }

    var longer = with_next_leg(drafts, leg, times, rest_ms)
    prove every other: List<Size> {
      if times.allows(other, times.by_leg.size) {
        account_for(longer[..min(count, longer.size)], other[..leg + 1], count, times, rest_ms)
      }
    } by {
      nothing_better_is_dropped(drafts, longer, other[..leg + 1], leg, count, times, rest_ms)
    }

    longer.truncate(count)
    drafts = longer
  }

  drafts.map(draft => Pick { lineup: draft.lineup, paper_time_ms: draft.so_far_ms })
}

// Returns every draft that adds a runner to one of these, with the best first.
fn with_next_leg(drafts: [Draft], leg: Size, times: Times, rest_ms: [Int?]) -> List<Draft> {
  proved require leg < times.by_leg.size and are_in_order(drafts)
  proved require every draft in drafts { draft.is_true(leg, times, rest_ms) }
  claim are_in_order(result)
  claim every next in result { next.is_true(leg + 1, times, rest_ms) }
  claim every draft in drafts { has_each_way_on(result, draft.lineup, times, rest_ms) }

  var longer = List<Draft>()
  for done, draft in drafts {
    invariant every next in longer { next.is_true(leg + 1, times, rest_ms) }
    invariant every earlier in drafts[..done] {
      has_each_way_on(longer, earlier.lineup, times, rest_ms)
    }

    invariant every next in longer {
      any earlier in drafts[..done] { next.lineup[..leg] == earlier.lineup }
    }

    longer.append(draft.with_each_runner(times, rest_ms))
  }

  best_first(longer)
}

fn best_first(take drafts: List<Draft>) -> List<Draft> {
  proved require drafts.all_distinct(draft => draft.lineup)
  claim are_in_order(result) and is_permutation(result, old drafts)

  drafts.sort_by(draft => (draft.best_ms, draft.lineup[..]))
  prove drafts.all_distinct(draft => draft.lineup)
  drafts
}

// Returns each way to fill the next leg that leaves a way to fill the rest.
fn Draft.with_each_runner(self, times: Times, rest_ms: [Int?]) -> List<Draft> {
  proved require @is_true(@lineup.size, times, rest_ms)
  claim every next in result {
    next.is_true(@lineup.size + 1, times, rest_ms) and next.lineup[..@lineup.size] == @lineup
  }

  claim has_each_way_on(result, @lineup, times, rest_ms)
  claim result.all_distinct(next => next.lineup)

  var drafts = List<Draft>()
  for runner, time_ms in times.by_leg[@lineup.size] {
    invariant every next in drafts {
      next.is_true(@lineup.size + 1, times, rest_ms)
        and next.lineup[..@lineup.size] == @lineup
        and next.lineup[@lineup.size] < runner
    }

    invariant every earlier in 0..runner {
      if is_viable(@lineup + [earlier], times, rest_ms) {
        any next in drafts { next.lineup == @lineup + [earlier] }
      }
    }

    proof one_more_runner(@lineup, runner, times)
    if has(@used, runner) { continue }

    used = plus(@used, runner)
    so_far_ms = @so_far_ms + (time_ms else continue)
    best_ms = so_far_ms + (rest_ms[used] else continue)
    drafts.push(Draft { lineup: @lineup + [runner], used, so_far_ms, best_ms })
  }

  drafts
}

// For each set of runners who might take the first legs, returns the least time in which the others
// can run the rest, or none if they can't.
fn least_times_to_finish(times: Times) -> List<Int?> {
  claim are_least_times(result, times)

  var rest_ms = List<Int?>.filled(1 << times.runners, none)
  for used in reverse 0..rest_ms.size {
    invariant every later in used..rest_ms.size {
      is_least_after(rest_ms[later], u32(later), times, rest_ms)
    }

    rest_ms[used] = least_time_after(u32(used), times, rest_ms)
  }

  rest_ms
}

// `rest_ms` has to have the answers for larger sets.
fn least_time_after(used: Runners, times: Times, rest_ms: [Int?]) -> Int? {
  claim is_least_after(result, used, times, rest_ms)

  next_leg = times.by_leg.get(used.count_ones()) else return 0
  var least_ms: Int? = none
  for runner, time_ms in next_leg {
    invariant is_least_among(least_ms, runner, used, times, rest_ms)

    if has(used, runner) { continue }

    total_ms = (time_ms else continue) + (rest_ms[plus(used, runner)] else continue)
    least_ms = min(total_ms, least_ms else total_ms)
  }

  least_ms
}
