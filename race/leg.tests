import ./course { Stretch }
import ./effort { Ground }
import ./entries { Leg }
import ./fields { AnyRunner, AnyStretch }
import ./samples { flat, moves, run_alone, run_together, runner_at }
import ./stride

test "a runner with no reserve holds their pace, with a split at each kilometre and the line" {
  run = run_alone(flat(2_500), runner_at(200))
  expect run.time_ms == 500_000
  expect run.splits.map(split => (split.distance_m, split.elapsed_ms))
    == [(1_000, 200_000), (2_000, 400_000), (2_500, 500_000)]
}

test "the last kilometre mark is never missed or given twice" {
  expect run_alone(flat(1), runner_at(200)).splits.map(split => split.elapsed_ms) == [200]
  expect run_alone(flat(1_000), runner_at(200)).splits.map(split => split.elapsed_ms) == [200_000]
  expect run_alone(flat(1_001), runner_at(200), 500).splits.map(split => split.elapsed_ms)
    == [200_000, 200_200]
}

test "a start partway through a second gains and loses nothing" {
  start_ms = each(1, 437, 999, 86_400_001)
  run = run_alone(flat(1_000), runner_at(200), start_ms)
  expect (run.start_ms, run.finish_ms, run.time_ms) == (start_ms, start_ms + 200_000, 200_000)
}

test "each stretch slows or speeds only its own part of the leg" {
  leg = Leg {
    stretches: [
      Stretch { length_m: 1_000 },
      Stretch { length_m: 1_000, grade_m_per_km: 50 },
      Stretch { length_m: 1_000, grade_m_per_km: -50 },
    ],
  }

  // These are run at 5,000, 4,235 and 5,354 mm/s, which comes to 622.9 seconds.
  seconds = run_alone(leg, runner_at(200)).splits.map(split => split.elapsed_ms / 1_000)
  expect seconds == [200, 436, 622]
}

test "a stretch that's shorter than a stride is never stepped over" {
  wall = Stretch { length_m: 4, grade_m_per_km: 300 }
  times_ms = [100, 101].map(length_m => {
    leg = Leg { stretches: [Stretch { length_m }, wall, Stretch { length_m: 196 - length_m }] }
    run_alone(leg, runner_at(200)).time_ms
  })

  // The flat takes 39.2 seconds, and the wall just under 1.7, wherever the seconds begin.
  expect times_ms.map(time_ms => time_ms / 100) == [408, 408]
}

type HillLength = Int where 1 <= it <= 60
type Hills = List<(HillLength, course.Grade)> where 1 <= it.size <= 4

// The tailwind cancels all drag, so that a metre costs the same at any speed.
test "however short the hills, a lone runner's time is what every metre of them costs" (
  hills: Hills,
  drawn: Runner,
) {
  who = Runner { ..drawn, reserve_m: 0, pace_ms_per_km: min(drawn.pace_ms_per_km, 240_000) }
  laps = List.filled(2_000 / hills.sum(hill => hill.0), hills).flat_map(lap => lap)
  stretches = (laps + [(20, 0)]).map(((length_m, grade_m_per_km)) => {
    Stretch { length_m, grade_m_per_km, headwind_mm_per_s: -30_000 }
  })

  work_um = stretches.sum(stretch => stretch.length_m * Ground(who, stretch).hill_cost)
  due_ms = work_um / effort.steady_effort(who)

  // Speeds are whole millimetres a second, and these are all above 1,000.
  expect (run_alone(Leg { stretches }, who).time_ms - due_ms).abs() <= due_ms / 1_000
}

test "a lone runner spends the reserve evenly, and kicks with the last of it" {
  run = run_alone(flat(10_000), runner_at(200, 280))

  // The reserve is spread over 11.2 km, which is 25 m for each.
  for split in run.splits[..9] {
    expect split.move == :own_pace
    expect (split.reserve_mm - (280_000 - 25 * split.distance_m)).abs() < 1_000
  }

  expect run.splits[9].move == :kicking
  expect run.splits[9].reserve_mm < 1_000

  // 280 m is 56 seconds at this pace, less what goes to the air.
  expect 2_000_000 - 56_000 < run.time_ms < 2_000_000 - 45_000
}

test "on a short leg, a lone runner spends a large reserve, or runs at the limit all the way" {
  run = run_alone(flat(3_000), runner_at(180, 400))
  expect run.splits[2].reserve_mm < 10_000 and run.time_ms < 482_000
  expect 158_705 <= run_alone(flat(1_000), runner_at(180, 200)).time_ms <= 159_205
}

test "a lone runner's splits and kick on a short leg are the ones on record" {
  run = run_alone(flat(3_000), runner_at(180, 400))
  expect run.splits.map(split => (split.elapsed_ms, split.reserve_mm))
    == [(159_736, 267_483), (319_429, 134_685), (478_748, 0)]
  expect run.spells.map(spell => (spell.move, spell.from_m)) == [(:own_pace, 0), (:kicking, 2_604)]
}

type UsualPace = Int where 160_000 <= it <= 260_000
type UsualReserve = Int where 0 <= it <= 400
type UsualWind = Int where -8_000 <= it <= 8_000
type UsualGrade = Int where -65 <= it <= 65
type UsualLength = Int where 1_000 <= it <= 21_000

fn expect_nothing_wasted(stretch: Stretch, who: Runner) {
  limit = effort.steady_effort(who) * 115 / 100
  var speed = 1
  while Ground(who, stretch).effort_at(speed + 1, false) <= limit { speed += 1 }

  run = run_alone(Leg { stretches: [stretch] }, who)
  left_mm = run.splits[run.splits.size - 1].reserve_mm
  expect left_mm < 10_000 or run.time_ms <= stretch.length_m * 1_000_000 / speed + 500
}

test "on any even road, a lone runner has under 10 m left, or is within 0.5 s of the limit's time" (
  length_m: UsualLength,
  grade_m_per_km: UsualGrade,
  headwind_mm_per_s: UsualWind,
  pace_ms_per_km: UsualPace,
  reserve_m: UsualReserve,
  drawn: Runner,
) {
  stretch = Stretch { length_m, grade_m_per_km, headwind_mm_per_s }
  expect_nothing_wasted(stretch, Runner { ..drawn, pace_ms_per_km, reserve_m })
}

test "the same holds on the easiest and the hardest of those roads, when the leg is short" {
  (grade_m_per_km, headwind_mm_per_s) = each((-65, -8_000), (65, 8_000))
  stretch = Stretch { length_m: each(1_000, 2_000, 4_000), grade_m_per_km, headwind_mm_per_s }
  expect_nothing_wasted(stretch, runner_at(each(160, 260), each(100, 200, 300, 400)))
}

test "a huge reserve buys no more than the top effort" {
  expect run_alone(flat(1_000), runner_at(200, 10_000)).time_ms
    == run_alone(flat(1_000), runner_at(200, 1_000)).time_ms
}

test "a runner just behind another is sheltered, and the one in front gains nothing" {
  // With no reserve to save up, the follower never gets past.
  who = runner_at(200)
  runs = run_together(flat(3_000), [(who, 300), (who, 0)])
  expect runs[1] == run_alone(flat(3_000), who)
  expect runs[1].sheltered_ms == 0
  expect runs[0].splits[0].sheltered_by == 1
}

test "what shelter saves goes into a faster time" {
  who = runner_at(200, 100)
  runs = run_together(flat(3_000), [(who, 300), (who, 0)])
  expect runs[0].time_ms < run_alone(flat(3_000), who).time_ms
}

test "time in shelter is counted from the first whole second up to the line" {
  runs = run_together(flat(101), [(runner_at(200), 0), (runner_at(200), 300)])
  expect runs[1].sheltered_ms == runs[1].finish_ms - 1_000
}

test "a runner who has finished, or is still waiting, shelters nobody" {
  runs = run_together(flat(100), [(runner_at(200), 0), (runner_at(200), 60_000)])
  expect runs.map(run => (run.time_ms, run.sheltered_ms)) == [(20_000, 0), (20_000, 0)]
}

test "equal runners who start level fall into a pack, and all beat their time alone" {
  who = runner_at(180, 250)
  runs = run_together(flat(10_000), List.filled(6, (who, 0)))
  expect runs.map(run => run.splits[0].sheltered_by) == [none, 0, 1, 2, 3, 4]

  alone_ms = run_alone(flat(10_000), who).time_ms
  expect runs.all(run => run.time_ms < alone_ms)

  // Those who have been resting come past to push the pace.
  expect moves(runs[1]).has(:own_pace)
}

test "two runners who are close in pace take turns in front, at the places on record" {
  runs = run_together(flat(5_000), [(runner_at(180, 250), 0), (runner_at(182, 250), 0)])
  expect runs.map(run => run.time_ms) == [854_993, 855_315]
  expect moves(runs[0]).has(:sheltering)
  expect runs[1].spells.map(spell => (spell.move, spell.from_m)) == [
    (:sheltering, 0),
    (:own_pace, 2_657),
    (:sheltering, 4_055),
    (:own_pace, 4_489),
    (:kicking, 4_605),
  ]
}

test "an equal runner is followed in any headwind, even with no reserve or too much" {
  leg = flat(1_500, headwind_mm_per_s: each(0..=8) * 1_000)
  who = runner_at(180, each(0, 1_000))
  expect moves(run_together(leg, [(who, 0), (who, 300)])[1]).has(:sheltering)
}

test "of runners who start level, the faster goes in front, whichever was entered first" {
  runs = run_together(flat(3_000), [182, 181, 180].map(pace => (runner_at(pace, 100), 0)))
  expect runs.map(run => run.splits[0].sheltered_by) == [1, 2, none]
}

test "a runner who has just crossed the line gives shelter until that second ends" {
  // The first finishes at 20.2 s, and the second is 1.5 m behind.
  runs = run_together(flat(101), [(runner_at(200), 0), (runner_at(200), 300)])
  expect runs.map(run => run.finish_ms / 1_000) == [20, 20]
  expect runs[1].splits[0].sheltered_by == 0

  // Here the second finishes in the next second, when the first has gone.
  later = run_together(flat(104), [(runner_at(200), 0), (runner_at(200), 300)])
  expect later.map(run => run.finish_ms / 1_000) == [20, 21]
  expect later[1].splits[0].sheltered_by is none
}

test "a slightly slower runner holds on in shelter, and a much slower one lets go" {
  starters = [180, 183, 195].map(pace => (runner_at(pace, 250), 0))
  runs = run_together(flat(10_000), starters)
  expect runs[1].splits[4].sheltered_by == 0
  expect runs[1].time_ms < run_alone(flat(10_000), starters[1].0).time_ms - 20_000
  expect moves(runs[2]) == [:dropping_back, :own_pace, :kicking]
}

test "a headwind keeps a runner in the pack who would be dropped on a still day" {
  starters = [180, 189].map(pace => (runner_at(pace, 250), 0))
  windy = flat(10_000, headwind_mm_per_s: 5_000)
  expect run_together(windy, starters)[1].splits[4].sheltered_by == 0
  expect run_together(flat(10_000), starters)[1].splits[4].sheltered_by is none
}

test "a climb splits a pack into the good climbers and the poor ones" {
  leg = Leg {
    stretches: [Stretch { length_m: 3_000 }, Stretch { length_m: 5_000, grade_m_per_km: 60 }],
  }

  starters = [130, 130, 80, 80].map(climbing => (Runner { ..runner_at(180, 250), climbing }, 0))
  runs = run_together(leg, starters)
  expect runs.map(run => run.splits[1].sheltered_by) == [none, 0, 1, 2]
  expect runs.count(run => run.splits[3].sheltered_by is none) == 2
  expect runs[2].splits[3].elapsed_ms - runs[1].splits[3].elapsed_ms > 10_000
}

test "a much faster runner goes straight past" {
  runs = run_together(flat(5_000), [(runner_at(220), 0), (runner_at(200), 20_000)])
  expect moves(runs[1]) == [:own_pace, :kicking]
  expect runs[1].time_ms == 1_000_000
}

type SharedLength = Int where 3_000 <= it <= 21_000
type PaceGap = Int where -9_000 <= it <= 9_000
type StartGap = Int where 0 <= it <= 8_000

// They're drawn close in pace and in start, since otherwise they'd seldom meet.
test "of any two on a flat leg, the one who's faster alone loses at most 0.5%, unless they're bold" (
  length_m: SharedLength,
  headwind_mm_per_s: UsualWind,
  pace: UsualPace,
  pace_gap: PaceGap,
  start_gap_ms: StartGap,
  drawn: [(UsualReserve, runner.Temperament); 2],
) {
  leg = flat(length_m, headwind_mm_per_s)
  paces = [pace, (pace + pace_gap).clamp(160_000, 260_000)]
  pair = List.filled_by(2, at => {
    Runner { pace_ms_per_km: paces[at], reserve_m: drawn[at].0, temperament: drawn[at].1 }
  })

  alone_ms = pair.map(who => run_alone(leg, who).time_ms)
  faster = if alone_ms[0] <= alone_ms[1] { 0 } else { 1 }
  if pair[faster].temperament is :bold { return }

  runs = run_together(leg, [(pair[faster], start_gap_ms), (pair[1 - faster], 0)])
  expect runs[0].time_ms * 1_000 <= alone_ms[faster] * 1_005
}

test "the same holds just behind anyone a little slower, whether the reserve is none or too much" {
  (length_m, headwind_mm_per_s) = each((3_000, 0), (3_000, 8_000), (12_000, 4_000))
  leg = flat(length_m, headwind_mm_per_s)
  who = runner_at(180, each(0, 50, 280, 400))
  alone_ms = run_alone(leg, who).time_ms
  for pace_gap in [600, 1_200, 2_500, 5_000] {
    slower = Runner { ..who, pace_ms_per_km: 180_000 + pace_gap }
    expect run_together(leg, [(who, 300), (slower, 0)])[0].time_ms * 1_000 <= alone_ms * 1_005
  }
}

// Returns the run of someone who starts some seconds behind a runner who is just as good.
fn run_behind(seconds: Int, temperament: runner.Temperament, length_m: Int = 10_000) -> Run {
  who = runner_at(180, 250, temperament)
  run_together(flat(length_m), [(who, 0), (who, seconds * 1_000)])[1]
}

test "a chase costs reserve, ends in shelter, and beats running alone" {
  run = run_behind(8, :balanced)
  expect moves(run)[..2] == [:chasing, :sheltering]

  alone = run_alone(flat(10_000), runner_at(180, 250))
  expect run.splits[0].reserve_mm < alone.splits[0].reserve_mm - 25_000
  expect run.time_ms < alone.time_ms - 10_000
}

test "the bolder the runner, the wider the gap that they'll chase" {
  chases = [2, 8, 15, 30].map(seconds => {
    runner.Temperament.all.map(temperament => moves(run_behind(seconds, temperament)).has(:chasing))
  })

  expect chases
    == [[true, true, true], [false, true, true], [false, false, true], [false, false, false]]
}

test "nobody chases a runner whom they couldn't catch before the kick" {
  expect moves(run_behind(8, :bold, 1_000)) == [:own_pace, :kicking]
}

test "nobody chases a runner whose pace they couldn't hold" {
  runs = run_together(flat(10_000), [(runner_at(170, 250), 0), (runner_at(190, 250), 2_000)])
  expect moves(runs[1]) == [:own_pace, :kicking]
}

// The steps are small enough to land on each pace at which one move gives way to another.
test "on an even road, nobody keeps changing their mind, whatever the pace of the runner ahead" {
  leg = flat(5_000, headwind_mm_per_s: each(-3_000, 0, 5_000))
  who = runner_at(180, 250, each(runner.Temperament.all))
  start_ms = each(300, 3_000)
  for pace_ms_per_km in 172_000..186_000 by 250 {
    runs = run_together(leg, [(Runner { pace_ms_per_km, reserve_m: 250 }, 0), (who, start_ms)])
    expect runs.all(run => run.spells.size <= 10)
  }
}

// Returns the run of someone who starts level with a runner of three minutes a kilometre.
fn run_with_star(seconds_per_km: Int, temperament: runner.Temperament) -> Run {
  who = runner_at(seconds_per_km, 250, temperament)
  run_together(flat(10_000), [(runner_at(180, 250), 0), (who, 0)])[1]
}

test "a bold runner who hangs on too long blows up, and loses to a patient one" {
  bold = run_with_star(189, :bold)
  expect moves(bold) == [:sheltering, :spent]
  expect bold.time_ms > run_with_star(189, :patient).time_ms

  // From then on there's no reserve, no kick, and a pace well below the runner's own.
  expect bold.splits[8..].all(split => split.move == :spent and split.reserve_mm == 0)
  expect bold.splits[9].elapsed_ms - bold.splits[8].elapsed_ms > 198_000
}

test "a bold runner with no reserve doesn't blow up at the gun, and races as a balanced one" {
  races = [runner.Temperament.bold, :balanced].map(temperament => {
    run_together(flat(10_000), [(runner_at(180, 0, temperament), 0), (runner_at(178), 0)])
  })

  expect races[0].all(run => not moves(run).has(:spent))
  expect races[0] == races[1]
}

test "when the pack is only just too fast, hanging on pays" {
  expect run_with_star(186, :bold).time_ms < run_with_star(186, :patient).time_ms - 10_000
}

test "a balanced runner overspends for a while, and then lets go in time" {
  run = run_with_star(186, :balanced)
  expect moves(run) == [:sheltering, :dropping_back, :own_pace, :kicking]
  expect run.spells[1].from_m > run_with_star(186, :patient).spells[1].from_m + 1_000
}

test "a change of slope doesn't by itself shake anyone out of a pack" {
  leg = Leg {
    stretches: List.filled_by(20, index => Stretch {
      length_m: 250,
      grade_m_per_km: index % 2 * 60 - 30,
    }),
  }

  runs = run_together(leg, [180, 185, 185, 185].map(pace => (runner_at(pace, 250), 0)))
  for run in runs[1..] {
    // In the last 100 m before the kick, they may pull out to spend what the kick couldn't.
    expect run.spells[0].move == :sheltering and run.spells[1].from_m > 4_500
    expect moves(run).last() == :kicking and not moves(run).has(:dropping_back)
  }
}

// Averages the effort over the metres that a motion covers. The last stretch goes on past the line.
fn mean_effort(road: Road, who: Runner, motion: stride.Motion, is_sheltered: Bool) -> Int {
  var total = 0, begin_um = 0
  for stretch in road.stretches {
    end_um = begin_um + stretch.length_m * 1_000_000
    until_um = if end_um == road.length_um() { motion.to_um() } else { min(motion.to_um(), end_um) }
    covered_um = max(until_um - max(motion.from_um, begin_um), 0)
    total += covered_um * Ground(who, stretch).effort_at(motion.speed, is_sheltered)
    begin_um = end_um
  }

  total / (motion.to_um() - motion.from_um)
}

// Steps through a leg, and keeps its own books of where everyone is and what they have left.
// Returns the moves that it saw.
fn audit(road: Road, entrants: [Entrant]) -> Set<stride.Move> {
  var racers = line_up(entrants), seen = Set<stride.Move>()
  var clocks_ms = entrants.map(entrant => entrant.start_ms)
  var positions_um = List.filled(entrants.size, 0)
  var reserves_um = entrants.map(entrant => entrant.runner.reserve_m * 1_000_000)
  while next_tick_end(road, racers) is some(until_ms) {
    before_um = copy positions_um
    strides = run_tick(road, edit racers, until_ms)
    for taken in strides {
      expect taken.motion.start_ms == clocks_ms[taken.team]
      expect before_um[taken.team] < road.length_um()
      positions_um[taken.team] += taken.motion.speed * (until_ms - clocks_ms[taken.team])
      clocks_ms[taken.team] = until_ms
    }

    for taken in strides {
      team = taken.team
      close_ahead = strides.filter_map(other => {
        is_close = other.motion.start_ms == taken.motion.start_ms
          and 500_000 <= before_um[other.team] - before_um[team] <= 3_000_000
          and 500_000 <= positions_um[other.team] - positions_um[team] <= 3_000_000
        if is_close { other.team } else { none }
      })

      expect taken.sheltered_by == close_ahead.last()

      who = entrants[team].runner
      expect taken.motion.from_um == before_um[team]
      work = mean_effort(road, who, taken.motion, not close_ahead.is_empty())
      cost_um = (work - effort.steady_effort(who)) * (until_ms - taken.motion.start_ms)
      expect 0 <= taken.reserve_um <= min(reserves_um[team] - cost_um, who.reserve_m * 1_000_000)
      if taken.move is :spent { expect who.temperament is :bold }

      reserves_um[team] = taken.reserve_um
      seen.add(taken.move)
    }
  }

  expect positions_um.all(position_um => position_um >= road.length_um())
  seen
}

type Delay = Int where 0 <= it <= 5_000

test "in any leg, shelter and reserve are accounted for in every second" (
  stretches: [AnyStretch; 3],
  starters: [(AnyRunner, Delay); 6],
) {
  entrants = starters.map(((who, start_ms)) => Entrant { runner: who.runner(), start_ms })
  _ = audit(Road(stretches.map(drawn => drawn.stretch())), entrants)
}

test "the same holds for a full field on a long leg, in which every move is made" {
  road = Road([0, 20, -20, 5].map(grade_m_per_km => {
    Stretch { length_m: 3_000, grade_m_per_km, headwind_mm_per_s: 1_000 }
  }))

  entrants = List.filled_by(21, team => Entrant {
    runner: runner_at(175 + team, 200, runner.Temperament.all[team % 3]),
    start_ms: team % 4 * 1_700,
  })

  expect audit(road, entrants).size == stride.Move.all.size
}

test "in any leg, a bold runner with no reserve races just as a balanced one, and is never spent" (
  stretches: [AnyStretch; 3],
  starters: [(AnyRunner, Delay); 4],
) {
  leg = Leg { stretches: stretches.map(drawn => drawn.stretch()) }
  field = starters.map(((who, start_ms)) => (who.runner(), Int(start_ms)))
  races = [runner.Temperament.bold, :balanced].map(temperament => {
    run_together(leg, field + [(runner_at(186, 0, temperament), field[0].1)])
  })

  expect not moves(races[0][4]).has(:spent)
  expect races[0] == races[1]
}
