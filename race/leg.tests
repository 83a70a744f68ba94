// How a leg is stepped through and timed, and who gets shelter. What runners choose to do is tested
// in pacing.tests, packs.tests, chases.tests and blowing_up.tests.

import ./course { Stretch }
import ./effort { Ground }
import ./fields { AnyRunner, AnyStretch, Delay }
import ./samples { flat, run_alone, run_together, runner_at }
import ./stride

test "a runner with no reserve holds their pace, with a split at each kilometre and the line" {
  run = run_alone(flat(2_500), runner_at(200))
  expect run.time_ms == 500_000
  expect run.splits.map(split => (split.distance_m, split.elapsed_ms))
    == [(1_000, 200_000), (2_000, 400_000), (2_500, 500_000)]
}

test "the last kilometre mark is never missed or given twice" {
  expect run_alone(flat(1), runner_at(200)).splits.map(split => split.elapsed_ms) == [200]
  expect run_alone(flat(1_000), runner_at(200)).splits.map(split => split.elapsed_ms) == [200_000]
  expect run_alone(flat(1_001), runner_at(200), 500).splits.map(split => split.elapsed_ms)
    == [200_000, 200_200]
}

test "a start partway through a second gains and loses nothing" {
  start_ms = each(1, 437, 999, 86_400_001)
  run = run_alone(flat(1_000), runner_at(200), start_ms)
  expect (run.start_ms, run.finish_ms, run.time_ms) == (start_ms, start_ms + 200_000, 200_000)
}

test "a runner just behind another is sheltered, and the one in front gains nothing" {
  // With no reserve to save up, the follower never gets past.
  who = runner_at(200)
  runs = run_together(flat(3_000), [(who, 300), (who, 0)])
  expect runs[1] == run_alone(flat(3_000), who)
  expect runs[1].sheltered_ms == 0
  expect runs[0].splits[0].sheltered_by == 1
}

test "time in shelter is counted from the first whole second up to the line" {
  runs = run_together(flat(101), [(runner_at(200), 0), (runner_at(200), 300)])
  expect runs[1].sheltered_ms == runs[1].finish_ms - 1_000
}

test "a runner who has finished, or is still waiting, shelters nobody" {
  runs = run_together(flat(100), [(runner_at(200), 0), (runner_at(200), 60_000)])
  expect runs.map(run => (run.time_ms, run.sheltered_ms)) == [(20_000, 0), (20_000, 0)]
}

test "of runners who start level, the faster goes in front, whichever was entered first" {
  runs = run_together(flat(3_000), [182, 181, 180].map(pace => (runner_at(pace, 100), 0)))
  expect runs.map(run => run.splits[0].sheltered_by) == [1, 2, none]
}

test "a runner who has just crossed the line gives shelter until that second ends" {
  // The first finishes at 20.2 s, and the second is 1.5 m behind.
  runs = run_together(flat(101), [(runner_at(200), 0), (runner_at(200), 300)])
  expect runs.map(run => run.finish_ms / 1_000) == [20, 20]
  expect runs[1].splits[0].sheltered_by == 0

  // Here the second finishes in the next second, when the first has gone.
  later = run_together(flat(104), [(runner_at(200), 0), (runner_at(200), 300)])
  expect later.map(run => run.finish_ms / 1_000) == [20, 21]
  expect later[1].splits[0].sheltered_by is none
}

// Averages the effort over the metres that a motion covers. The last stretch goes on past the line.
fn mean_effort(road: Road, who: Runner, motion: stride.Motion, is_sheltered: Bool) -> Int {
  var total = 0, begin_um = 0
  for stretch in road.stretches {
    end_um = begin_um + stretch.length_m * 1_000_000
    until_um = if end_um == road.length_um() { motion.to_um() } else { min(motion.to_um(), end_um) }
    covered_um = max(until_um - max(motion.from_um, begin_um), 0)
    total += covered_um * Ground(who, stretch).effort_at(motion.speed, is_sheltered)
    begin_um = end_um
  }

  total / (motion.to_um() - motion.from_um)
}

// Steps through a leg, and keeps its own books of where everyone is and what they have left.
// Returns the moves that it saw.
fn audit(road: Road, entrants: [Entrant]) -> Set<stride.Move> {
  var racers = line_up(entrants), seen = Set<stride.Move>()
  var clocks_ms = entrants.map(entrant => entrant.start_ms)
  var positions_um = List.filled(entrants.size, 0)
  var reserves_um = entrants.map(entrant => entrant.runner.reserve_m * 1_000_000)
  while next_tick_end(road, racers) is some(until_ms) {
    before_um = copy positions_um
    strides = run_tick(road, edit racers, until_ms)
    for taken in strides {
      expect taken.motion.start_ms == clocks_ms[taken.team]
      expect before_um[taken.team] < road.length_um()
      positions_um[taken.team] += taken.motion.speed * (until_ms - clocks_ms[taken.team])
      clocks_ms[taken.team] = until_ms
    }

    for taken in strides {
      team = taken.team
      close_ahead = strides.filter_map(other => {
        is_close = other.motion.start_ms == taken.motion.start_ms
          and 500_000 <= before_um[other.team] - before_um[team] <= 3_000_000
          and 500_000 <= positions_um[other.team] - positions_um[team] <= 3_000_000
        if is_close { other.team } else { none }
      })

      expect taken.sheltered_by == close_ahead.last()

      who = entrants[team].runner
      expect taken.motion.from_um == before_um[team]
      work = mean_effort(road, who, taken.motion, not close_ahead.is_empty())
      cost_um = (work - effort.steady_effort(who)) * (until_ms - taken.motion.start_ms)
      expect 0 <= taken.reserve_um <= min(reserves_um[team] - cost_um, who.reserve_m * 1_000_000)
      if taken.move is :spent { expect who.temperament is :bold }

      reserves_um[team] = taken.reserve_um
      seen.add(taken.move)
    }
  }

  expect positions_um.all(position_um => position_um >= road.length_um())
  seen
}

test "in any leg, shelter and reserve are accounted for in every second" (
  stretches: [AnyStretch; 3],
  starters: [(AnyRunner, Delay); 6],
) {
  entrants = starters.map(((who, start_ms)) => Entrant { runner: who.runner(), start_ms })
  _ = audit(Road(stretches.map(drawn => drawn.stretch())), entrants)
}

test "shelter and reserve are accounted for in a full field on a long leg, with every move made" {
  road = Road([0, 20, -20, 5].map(grade_m_per_km => {
    Stretch { length_m: 3_000, grade_m_per_km, headwind_mm_per_s: 1_000 }
  }))

  entrants = List.filled_by(21, team => Entrant {
    runner: runner_at(175 + team, 200, runner.Temperament.all[team % 3]),
    start_ms: team % 4 * 1_700,
  })

  expect audit(road, entrants).size == stride.Move.all.size
}
