part of search

// Why the search leaves out no better lineup. Only claims use these.

// The least time for the remaining legs, if this runner takes the next.
spec fn time_via(runner: Int, used: Runners, times: Times, rest_ms: [Int?]) -> Int? {
  if not (0 <= runner < times.runners) or has(used, runner) { return none }

  (try times.of(used.count_ones(), runner)) + (try (try rest_ms.get(plus(used, runner))))
}

spec fn is_least_among(
  least_ms: Int?,
  runners: Int,
  used: Runners,
  times: Times,
  rest_ms: [Int?],
) -> Bool {
  (least_ms is none
      or any runner in 0..runners { time_via(runner, used, times, rest_ms) == least_ms })
    and every runner in 0..runners {
      if time_via(runner, used, times, rest_ms) is some(via_ms) {
        least_ms is some(ms) and ms <= via_ms
      }
    }
}

spec fn is_least_after(least_ms: Int?, used: Runners, times: Times, rest_ms: [Int?]) -> Bool {
  if used.count_ones() >= times.by_leg.size { return least_ms == 0 }

  is_least_among(least_ms, times.runners, used, times, rest_ms)
}

spec fn are_least_times(rest_ms: [Int?], times: Times) -> Bool {
  rest_ms.size == 1 << times.runners
    and every used in 0..rest_ms.size { is_least_after(rest_ms[used], u32(used), times, rest_ms) }
}

spec fn set_of(lineup: [Size]) -> Runners {
  last = lineup.last() else return 0
  earlier = set_of(lineup[..lineup.size - 1])
  if last < 20 { plus(earlier, last) } else { earlier }
}

// The lineup is allowed as far as it goes, and there's a way to fill the remaining legs.
spec fn is_viable(lineup: [Size], times: Times, rest_ms: [Int?]) -> Bool {
  times.allows(lineup, lineup.size) and rest_ms.get(set_of(lineup)) is some(some(_))
}

spec fn best_from(lineup: [Size], times: Times, rest_ms: [Int?]) -> Int {
  times.total_ms(lineup) + ((rest_ms.get(set_of(lineup)) else none) else 0)
}

spec fn Draft.is_true(self, legs: Int, times: Times, rest_ms: [Int?]) -> Bool {
  @lineup.size == legs
    and is_viable(@lineup, times, rest_ms)
    and @used == set_of(@lineup)
    and @so_far_ms == times.total_ms(@lineup)
    and @best_ms == best_from(@lineup, times, rest_ms)
}

spec fn are_in_order(drafts: [Draft]) -> Bool {
  every i, later in drafts {
    every j in 0..i {
      is_better(drafts[j].best_ms, drafts[j].lineup, later.best_ms, later.lineup)
    }
  }
}

spec fn has_each_way_on(drafts: [Draft], lineup: [Size], times: Times, rest_ms: [Int?]) -> Bool {
  every runner in 0..times.runners {
    if is_viable(lineup + [runner], times, rest_ms) {
      any draft in drafts { draft.lineup == lineup + [runner] }
    }
  }
}

spec fn Draft.beats(self, other: [Size], times: Times, rest_ms: [Int?]) -> Bool {
  is_better(@best_ms, @lineup, best_from(other, times, rest_ms), other)
}

// The other is one of the drafts, or else there are enough that are better.
spec fn account_for(
  drafts: [Draft],
  other: [Size],
  count: Int,
  times: Times,
  rest_ms: [Int?],
) -> Bool {
  (any draft in drafts { draft.lineup == other })
    or (drafts.size == count and every draft in drafts { draft.beats(other, times, rest_ms) })
}

proof fn set_has_its_runners(lineup: [Size], times: Times) {
  require times.allows(lineup, lineup.size)
  claim set_of(lineup) < 1 << times.runners and set_of(lineup).count_ones() == lineup.size
  claim every runner in 0..times.runners { has(set_of(lineup), runner) == lineup.has(runner) }

  if lineup.size > 0 { set_has_its_runners(lineup[..lineup.size - 1], times) }
}

proof fn one_more_runner(lineup: [Size], runner: Size, times: Times) {
  require times.allows(lineup, lineup.size) and runner < times.runners
  claim set_of(lineup + [runner]) == plus(set_of(lineup), runner)
  claim times.total_ms(lineup + [runner])
    == times.total_ms(lineup) + (times.of(lineup.size, runner) else 0)
  claim times.allows(lineup + [runner], lineup.size + 1)
    == (not has(set_of(lineup), runner) and times.of(lineup.size, runner) is not none)

  set_has_its_runners(lineup, times)
}

// Choosing the next runner can't improve on the best lineup that begins without them.
proof fn a_choice_is_no_better(lineup: [Size], runner: Size, times: Times, rest_ms: [Int?]) {
  require are_least_times(rest_ms, times) and is_viable(lineup + [runner], times, rest_ms)
  claim is_viable(lineup, times, rest_ms)
  claim best_from(lineup, times, rest_ms) <= best_from(lineup + [runner], times, rest_ms)

  set_has_its_runners(lineup, times)
  one_more_runner(lineup, runner, times)
  prove is_least_after(rest_ms[set_of(lineup)], set_of(lineup), times, rest_ms)
  prove time_via(runner, set_of(lineup), times, rest_ms) is not none
}

proof fn some_choice_is_as_good(lineup: [Size], times: Times, rest_ms: [Int?]) {
  require are_least_times(rest_ms, times) and is_viable(lineup, times, rest_ms)
  require lineup.size < times.by_leg.size
  claim any runner in 0..times.runners {
    is_viable(lineup + [runner], times, rest_ms)
      and best_from(lineup + [runner], times, rest_ms) == best_from(lineup, times, rest_ms)
  }

  set_has_its_runners(lineup, times)
  prove is_least_after(rest_ms[set_of(lineup)], set_of(lineup), times, rest_ms)
  prove every runner in 0..times.runners {
    if time_via(runner, set_of(lineup), times, rest_ms) == rest_ms[set_of(lineup)] {
      is_viable(lineup + [runner], times, rest_ms)
        and best_from(lineup + [runner], times, rest_ms) == best_from(lineup, times, rest_ms)
    }
  }
}

proof fn nothing_is_left_after(lineup: [Size], times: Times, rest_ms: [Int?]) {
  require are_least_times(rest_ms, times) and times.allows(lineup, times.by_leg.size)
  claim is_viable(lineup, times, rest_ms)
    and best_from(lineup, times, rest_ms) == times.total_ms(lineup)

  set_has_its_runners(lineup, times)
}

proof fn each_beginning_is_viable(lineup: [Size], legs: Int, times: Times, rest_ms: [Int?]) {
  require are_least_times(rest_ms, times) and times.allows(lineup, times.by_leg.size)
  require 0 <= legs <= lineup.size
  decreases lineup.size - legs
  claim is_viable(lineup[..legs], times, rest_ms)

  if legs == lineup.size {
    nothing_is_left_after(lineup, times, rest_ms)
  } else {
    each_beginning_is_viable(lineup, legs + 1, times, rest_ms)
    a_choice_is_no_better(lineup[..legs], lineup[legs], times, rest_ms)
  }
}

// A draft that beats the beginning of another has a way on that beats the whole of it.
proof fn a_lead_is_kept(
  draft: Draft,
  longer: [Draft],
  other: [Size],
  leg: Size,
  times: Times,
  rest_ms: [Int?],
) {
  require are_least_times(rest_ms, times) and leg < times.by_leg.size
  require draft.is_true(leg, times, rest_ms)
    and has_each_way_on(longer, draft.lineup, times, rest_ms)
  require every next in longer { next.is_true(leg + 1, times, rest_ms) }
  require other.size == leg + 1
    and is_viable(other, times, rest_ms)
    and draft.beats(other[..leg], times, rest_ms)
  claim any next in longer {
    next.lineup[..leg] == draft.lineup and next.beats(other, times, rest_ms)
  }

  prove other == other[..leg] + [other[leg]]

  a_choice_is_no_better(other[..leg], other[leg], times, rest_ms)
  some_choice_is_as_good(draft.lineup, times, rest_ms)

  // A tie is settled by the earlier legs, whoever runs the next.
  prove every runner in 0..times.runners {
    (draft.lineup + [runner])[..leg] == draft.lineup
      and (if draft.lineup < other[..leg] { draft.lineup + [runner] < other })
  }
}

proof fn nothing_better_is_dropped(
  drafts: [Draft],
  longer: [Draft],
  other: [Size],
  leg: Size,
  count: Size,
  times: Times,
  rest_ms: [Int?],
) {
  require are_least_times(rest_ms, times) and leg < times.by_leg.size and count > 0
  require are_in_order(drafts) and are_in_order(longer)
  require every draft in drafts {
    draft.is_true(leg, times, rest_ms) and has_each_way_on(longer, draft.lineup, times, rest_ms)
  }

  require every next in longer { next.is_true(leg + 1, times, rest_ms) }
  require other.size == leg + 1 and is_viable(other, times, rest_ms)
  require account_for(drafts, other[..leg], count, times, rest_ms)
  claim account_for(longer[..min(count, longer.size)], other, count, times, rest_ms)

  prove other == other[..leg] + [other[leg]]

  if any draft in drafts { draft.lineup == other[..leg] } {
    prove other[leg] < times.runners and is_viable(other[..leg] + [other[leg]], times, rest_ms)
  } else {
    // Each draft has its own way on that beats the other, so there are at least as many of those.
    prove every draft in drafts {
      any next in longer {
        next.lineup[..leg] == draft.lineup and next.beats(other, times, rest_ms)
      }
    } by {
      a_lead_is_kept(draft, longer, other, leg, times, rest_ms)
    }

    ahead = longer.find_where(next => not next.beats(other, times, rest_ms)) else longer.size
    prove every at in ahead..longer.size { not longer[at].beats(other, times, rest_ms) }
    each_needs_its_own(drafts, longer[..ahead], leg)
  }
}

proof fn each_needs_its_own(drafts: [Draft], longer: [Draft], leg: Size) {
  require drafts.all_distinct(draft => draft.lineup)
  require every next in longer { next.lineup.size > leg }
  require every draft in drafts {
    any next in longer { next.lineup[..leg] == draft.lineup }
  }

  claim drafts.size <= longer.size

  pigeonhole_in_range(
    drafts,
    draft => longer.find_where(next => next.lineup.first_items(leg) == draft.lineup) else -1,
    0,
    longer.size,
  )
}
