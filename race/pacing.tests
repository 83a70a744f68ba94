// How a runner paces a leg alone.

import ./course { Stretch }
import ./effort { Ground }
import ./entries { Leg }
import ./fields { UsualGrade, UsualPace, UsualReserve, UsualWind }
import ./runner { Runner }
import ./samples { flat, rolling, run_alone, runner_at }

test "each stretch slows or speeds only its own part of the leg" {
  leg = Leg {
    stretches: [
      Stretch { length_m: 1_000 },
      Stretch { length_m: 1_000, grade_m_per_km: 50 },
      Stretch { length_m: 1_000, grade_m_per_km: -50 },
    ],
  }

  // These are run at 5,000, 4,235 and 5,354 mm/s, which comes to 622.9 seconds.
  seconds = run_alone(leg, runner_at(200)).splits.map(split => split.elapsed_ms / 1_000)
  expect seconds == [200, 436, 622]
}

test "a stretch that's shorter than a stride is never stepped over" {
  wall = Stretch { length_m: 4, grade_m_per_km: 300 }
  times_ms = [100, 101].map(length_m => {
    leg = Leg { stretches: [Stretch { length_m }, wall, Stretch { length_m: 196 - length_m }] }
    run_alone(leg, runner_at(200)).time_ms
  })

  // The flat takes 39.2 seconds, and the wall just under 1.7, wherever the seconds begin.
  expect times_ms.map(time_ms => time_ms / 100) == [408, 408]
}

type HillLength = Int where 1 <= it <= 60
type Hills = List<(HillLength, course.Grade)> where 1 <= it.size <= 4

// The tailwind cancels all drag, so that a metre costs the same at any speed.
test "however short the hills, a lone runner's time is what every metre of them costs" (
  hills: Hills,
  drawn: Runner,
) {
  who = Runner { ..drawn, reserve_m: 0, pace_ms_per_km: min(drawn.pace_ms_per_km, 240_000) }
  laps = List.filled(2_000 / hills.sum(hill => hill.0), hills).flat_map(lap => lap)
  stretches = (laps + [(20, 0)]).map(((length_m, grade_m_per_km)) => {
    Stretch { length_m, grade_m_per_km, headwind_mm_per_s: -30_000 }
  })

  work_um = stretches.sum(stretch => stretch.length_m * Ground(who, stretch).hill_cost)
  due_ms = work_um / effort.steady_effort(who)

  // Speeds are whole millimetres a second, and these are all above 1,000.
  expect (run_alone(Leg { stretches }, who).time_ms - due_ms).abs() <= due_ms / 1_000
}

test "alone on rolling hills, a runner with a faster pace takes less time" {
  (leg, pace_ms_per_km) = each((rolling(20, 80), 172_000), (rolling(50, 50), 191_000))
  faster = Runner { pace_ms_per_km, reserve_m: 250 }
  slower = Runner { ..faster, pace_ms_per_km: pace_ms_per_km + 1_000 }
  expect run_alone(leg, faster).time_ms < run_alone(leg, slower).time_ms
}

test "a lone runner spends the reserve evenly, and kicks with the last of it" {
  run = run_alone(flat(10_000), runner_at(200, 280))

  // The reserve is spread over 11.2 km, which is 25 m for each.
  for split in run.splits[..9] {
    expect split.move == :own_pace
    expect (split.reserve_mm - (280_000 - 25 * split.distance_m)).abs() < 1_000
  }

  expect run.splits[9].move == :kicking
  expect run.splits[9].reserve_mm < 1_000

  // 280 m is 56 seconds at this pace, less what goes to the air.
  expect 2_000_000 - 56_000 < run.time_ms < 2_000_000 - 45_000
}

test "on a short leg, a lone runner spends a large reserve, or runs at the limit all the way" {
  run = run_alone(flat(3_000), runner_at(180, 400))
  expect run.splits[2].reserve_mm < 10_000 and run.time_ms < 482_000
  expect 158_705 <= run_alone(flat(1_000), runner_at(180, 200)).time_ms <= 159_205
}

test "a lone runner's splits and kick on a short leg are the ones on record" {
  run = run_alone(flat(3_000), runner_at(180, 400))
  expect run.splits.map(split => (split.elapsed_ms, split.reserve_mm))
    == [(159_736, 267_483), (319_429, 134_685), (478_748, 0)]
  expect run.spells.map(spell => (spell.move, spell.from_m)) == [(:own_pace, 0), (:kicking, 2_604)]
}

test "a huge reserve buys no more than the top effort" {
  expect run_alone(flat(1_000), runner_at(200, 10_000)).time_ms
    == run_alone(flat(1_000), runner_at(200, 1_000)).time_ms
}

type UsualLength = Int where 1_000 <= it <= 21_000

fn expect_nothing_wasted(stretch: Stretch, who: Runner) {
  limit = effort.steady_effort(who) * 115 / 100
  var speed = 1
  while Ground(who, stretch).effort_at(speed + 1, false) <= limit { speed += 1 }

  run = run_alone(Leg { stretches: [stretch] }, who)
  left_mm = run.splits[run.splits.size - 1].reserve_mm
  expect left_mm < 10_000 or run.time_ms <= stretch.length_m * 1_000_000 / speed + 500
}

test "on any even road, a lone runner has under 10 m left, or is within 0.5 s of the limit's time" (
  length_m: UsualLength,
  grade_m_per_km: UsualGrade,
  headwind_mm_per_s: UsualWind,
  pace_ms_per_km: UsualPace,
  reserve_m: UsualReserve,
  drawn: Runner,
) {
  stretch = Stretch { length_m, grade_m_per_km, headwind_mm_per_s }
  expect_nothing_wasted(stretch, Runner { ..drawn, pace_ms_per_km, reserve_m })
}

test "a lone runner wastes no reserve on a short leg, on the easiest road or the hardest" {
  (grade_m_per_km, headwind_mm_per_s) = each((-65, -8_000), (65, 8_000))
  stretch = Stretch { length_m: each(1_000, 2_000, 4_000), grade_m_per_km, headwind_mm_per_s }
  expect_nothing_wasted(stretch, runner_at(each(160, 260), each(100, 200, 300, 400)))
}
