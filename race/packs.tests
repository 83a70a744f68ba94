// How packs form, hold together and split, over a whole leg.

import ../sash { run_race }
import ./course { Stretch }
import ./entries { Leg, Team }
import ./fields { UsualPace, UsualReserve, UsualWind }
import ./runner { Runner, Temperament }
import ./samples { flat, moves, rolling, run_alone, run_together, runner_at }

test "what shelter saves goes into a faster time" {
  who = runner_at(200, 100)
  runs = run_together(flat(3_000), [(who, 300), (who, 0)])
  expect runs[0].time_ms < run_alone(flat(3_000), who).time_ms
}

test "equal runners who start level fall into a pack, and all beat their time alone" {
  who = runner_at(180, 250)
  runs = run_together(flat(10_000), List.filled(6, (who, 0)))
  expect runs.map(run => run.splits[0].sheltered_by) == [none, 0, 1, 2, 3, 4]

  alone_ms = run_alone(flat(10_000), who).time_ms
  expect runs.all(run => run.time_ms < alone_ms)

  // Those who have been resting come past to push the pace.
  expect moves(runs[1]).has(:own_pace)
}

test "two runners who are close in pace take turns in front, at the places on record" {
  runs = run_together(flat(5_000), [(runner_at(180, 250), 0), (runner_at(182, 250), 0)])
  expect runs.map(run => run.time_ms) == [854_993, 855_315]
  expect moves(runs[0]).has(:sheltering)
  expect runs[1].spells.map(spell => (spell.move, spell.from_m)) == [
    (:sheltering, 0),
    (:own_pace, 2_657),
    (:sheltering, 4_055),
    (:own_pace, 4_489),
    (:kicking, 4_605),
  ]
}

test "an equal runner is followed in any headwind, even with no reserve or too much" {
  leg = flat(1_500, headwind_mm_per_s: each(0..=8) * 1_000)
  who = runner_at(180, each(0, 1_000))
  expect moves(run_together(leg, [(who, 0), (who, 300)])[1]).has(:sheltering)
}

test "a slightly slower runner holds on in shelter, and a much slower one lets go" {
  starters = [180, 183, 195].map(pace => (runner_at(pace, 250), 0))
  runs = run_together(flat(10_000), starters)
  expect runs[1].splits[4].sheltered_by == 0
  expect runs[1].time_ms < run_alone(flat(10_000), starters[1].0).time_ms - 20_000
  expect moves(runs[2]) == [:dropping_back, :own_pace, :kicking]
}

test "a headwind keeps a runner in the pack who would be dropped on a still day" {
  starters = [180, 189].map(pace => (runner_at(pace, 250), 0))
  windy = flat(10_000, headwind_mm_per_s: 5_000)
  expect run_together(windy, starters)[1].splits[4].sheltered_by == 0
  expect run_together(flat(10_000), starters)[1].splits[4].sheltered_by is none
}

test "a climb splits a pack into the good climbers and the poor ones" {
  leg = Leg {
    stretches: [Stretch { length_m: 3_000 }, Stretch { length_m: 5_000, grade_m_per_km: 60 }],
  }

  starters = [130, 130, 80, 80].map(climbing => (Runner { ..runner_at(180, 250), climbing }, 0))
  runs = run_together(leg, starters)
  expect runs.map(run => run.splits[1].sheltered_by) == [none, 0, 1, 2]
  expect runs.count(run => run.splits[3].sheltered_by is none) == 2
  expect runs[2].splits[3].elapsed_ms - runs[1].splits[3].elapsed_ms > 10_000
}

test "a change of slope doesn't by itself shake anyone out of a pack" {
  leg = Leg {
    stretches: List.filled_by(20, index => Stretch {
      length_m: 250,
      grade_m_per_km: index % 2 * 60 - 30,
    }),
  }

  runs = run_together(leg, [180, 185, 185, 185].map(pace => (runner_at(pace, 250), 0)))
  for run in runs[1..] {
    // In the last 100 m before the kick, they may pull out to spend what the kick couldn't.
    expect run.spells[0].move == :sheltering and run.spells[1].from_m > 4_500
    expect moves(run).last() == :kicking and not moves(run).has(:dropping_back)
  }
}

test "on rolling hills, a pack doesn't drain a careful runner, or leave them slower than alone" {
  temperament = each(Temperament.patient, Temperament.balanced)
  runners = List.filled_by(30, team => {
    Runner { pace_ms_per_km: 180_000 + team * 100, reserve_m: 250, temperament }
  })

  leg = rolling(50, 60)
  for team, run in run_race([leg], runners.map(who => Team { lineup: [who] }))[0].runs {
    // Alone, they would have about 50 m left with a kilometre to go.
    expect run.splits[8].reserve_mm > 10_000
    expect run.time_ms <= run_alone(leg, runners[team]).time_ms
  }
}

test "a much faster runner goes straight past" {
  runs = run_together(flat(5_000), [(runner_at(220), 0), (runner_at(200), 20_000)])
  expect moves(runs[1]) == [:own_pace, :kicking]
  expect runs[1].time_ms == 1_000_000
}

type SharedLength = Int where 3_000 <= it <= 21_000
type PaceGap = Int where -9_000 <= it <= 9_000
type StartGap = Int where 0 <= it <= 8_000

// They're drawn close in pace and in start, since otherwise they'd seldom meet.
test "of any two on a flat leg, the one who's faster alone loses at most 0.5%, unless they're bold" (
  length_m: SharedLength,
  headwind_mm_per_s: UsualWind,
  pace: UsualPace,
  pace_gap: PaceGap,
  start_gap_ms: StartGap,
  drawn: [(UsualReserve, Temperament); 2],
) {
  leg = flat(length_m, headwind_mm_per_s)
  paces = [pace, (pace + pace_gap).clamp(160_000, 260_000)]
  pair = List.filled_by(2, at => {
    Runner { pace_ms_per_km: paces[at], reserve_m: drawn[at].0, temperament: drawn[at].1 }
  })

  alone_ms = pair.map(who => run_alone(leg, who).time_ms)
  faster = if alone_ms[0] <= alone_ms[1] { 0 } else { 1 }
  if pair[faster].temperament is :bold { return }

  runs = run_together(leg, [(pair[faster], start_gap_ms), (pair[1 - faster], 0)])
  expect runs[0].time_ms * 1_000 <= alone_ms[faster] * 1_005
}

test "a runner just behind a slightly slower one loses at most 0.5%, with no reserve or too much" {
  (length_m, headwind_mm_per_s) = each((3_000, 0), (3_000, 8_000), (12_000, 4_000))
  leg = flat(length_m, headwind_mm_per_s)
  who = runner_at(180, each(0, 50, 280, 400))
  alone_ms = run_alone(leg, who).time_ms
  for pace_gap in [600, 1_200, 2_500, 5_000] {
    slower = Runner { ..who, pace_ms_per_km: 180_000 + pace_gap }
    expect run_together(leg, [(who, 300), (slower, 0)])[0].time_ms * 1_000 <= alone_ms * 1_005
  }
}

test "a runner who takes the sash just behind a slower one, in a headwind, doesn't lose by it" {
  (headwind_mm_per_s, slower_pace, reserve_m) =
    each((5_000, 184_000, 50), (5_000, 184_000, 0), (8_000, 185_000, 280))
  windy = flat(20_000, headwind_mm_per_s)
  faster = Runner { pace_ms_per_km: 180_000, reserve_m }
  slower = Runner { pace_ms_per_km: slower_pace, reserve_m }
  teams = [Team { lineup: [runner_at(181), faster] }, Team { lineup: [runner_at(180), slower] }]

  time_ms = run_race([flat(1_000), windy], teams)[1].runs[0].time_ms
  expect time_ms * 1_000 <= run_alone(windy, faster).time_ms * 1_005
}

// The steps are small enough to land on each pace at which one move gives way to another.
test "on an even road, nobody keeps changing their mind, whatever the pace of the runner ahead" {
  leg = flat(5_000, headwind_mm_per_s: each(-3_000, 0, 5_000))
  who = runner_at(180, 250, each(Temperament.all))
  start_ms = each(300, 3_000)
  for pace_ms_per_km in 172_000..186_000 by 250 {
    runs = run_together(leg, [(Runner { pace_ms_per_km, reserve_m: 250 }, 0), (who, start_ms)])
    expect runs.all(run => run.spells.size <= 10)
  }
}
