// Finds the lineups with the least total times, without listing the rest. Twenty runners have over
// 600 billion lineups for ten legs, but there are only a million sets of them.

pub const most_runners = 20

pub type SquadSize = Int where 0 <= it <= most_runners

// For each leg, each runner's time on it, or none if they may not run it.
pub data Times { runners: SquadSize, by_leg: List<List<Int?>> }
  where by_leg.all(times => times.size == runners)

pub data Pick {
  // A squad position for each leg.
  lineup: List<Size>,
  // The sum of its runners' times, each racing their leg alone.
  paper_time_ms: Int,
}

// A set of runners, with a bit for each squad position.
type Runners = u32

fn has(set: Runners, runner: SquadSize) -> Bool { ((set >> runner) & 1) == 1 }

fn plus(set: Runners, runner: SquadSize) -> Runners { set | (u32(1) << runner) }

// A lineup for the first few legs.
data Draft {
  lineup: List<Size>,
  used: Runners,
  so_far_ms: Int,
  // The total time of the best lineup that begins like this.
  best_ms: Int,
}

// Returns the best lineups in order, or all that exist if that's fewer. Of lineups with equal
// times, the better has the lower squad position on the first leg where they differ.
pub fn best_lineups(times: Times, count: Size) -> List<Pick> {
  rest_ms = least_times_to_finish(times)
  best_ms = rest_ms[0] else return []

  // Each draft leads to a lineup of just its best time. So once enough drafts are better than
  // another, nothing that begins like that one can make the list.
  var drafts: List<Draft> = [Draft { lineup: [], used: 0, so_far_ms: 0, best_ms }]
  for _ in times.by_leg {
    drafts = drafts.flat_map(draft => draft.with_each_runner(times, rest_ms))
    drafts.sort_by(draft => (draft.best_ms, draft.lineup[..]))
    drafts.truncate(count)
  }

  drafts.map(draft => Pick { lineup: draft.lineup, paper_time_ms: draft.so_far_ms })
}

// Returns each way to fill the next leg that leaves a way to fill the rest.
fn Draft.with_each_runner(self, times: Times, rest_ms: [Int?]) -> List<Draft> {
  var drafts = List<Draft>()
  for runner, time_ms in times.by_leg[@lineup.size] {
    if has(@used, runner) { continue }

    used = plus(@used, runner)
    so_far_ms = @so_far_ms + (time_ms else continue)
    best_ms = so_far_ms + (rest_ms[used] else continue)
    drafts.push(Draft { lineup: @lineup + [runner], used, so_far_ms, best_ms })
  }

  drafts
}

// For each set of runners who might take the first legs, returns the least time in which the others
// can run the rest, or none if they can't.
fn least_times_to_finish(times: Times) -> List<Int?> {
  var rest_ms = List<Int?>.filled(1 << times.runners, none)
  for used in reverse 0..rest_ms.size {
    rest_ms[used] = least_time_after(u32(used), times, rest_ms)
  }

  rest_ms
}

// `rest_ms` has to have the answers for larger sets.
fn least_time_after(used: Runners, times: Times, rest_ms: [Int?]) -> Int? {
  next_leg = times.by_leg.get(used.count_ones()) else return 0
  var least_ms: Int? = none
  for runner, time_ms in next_leg {
    if has(used, runner) { continue }

    total_ms = (time_ms else continue) + (rest_ms[plus(used, runner)] else continue)
    least_ms = min(total_ms, least_ms else total_ms)
  }

  least_ms
}
