import ./course { Ahead }
import ./path { Path }
import ./samples { runner_at }

// This runner's steady speed is 5 m/s.
const ordinary = runner_at(200)

fn speed_on(runner: Runner, grade: course.Grade, headwind: course.Wind = 0) -> Speed {
  stretch = Stretch { length_m: 1, grade_m_per_km: grade, headwind_mm_per_s: headwind }
  ahead = Ahead { stretches: [stretch], into_um: 0 }
  Path { runner, ahead, duration_ms: 1_000 }.speed_for(steady_effort(runner))
}

test "a steady effort on a flat road in still air gives the runner's pace" (runner: Runner) {
  expect speed_on(runner, 0) == steady_speed(runner)
}

test "a pace is rounded to the nearest millimetre a second" {
  // These are 5,555.56 and 5,263.16 mm/s.
  expect [180_000, 190_000].map(pace => steady_speed(Runner { ..ordinary, pace_ms_per_km: pace }))
    == [5_556, 5_263]
}

test "a climb costs more than the same descent gives back" {
  expect speed_on(ordinary, 50) == 4_235
  expect speed_on(ordinary, -50) == 5_354
}

test "hill skills count only on their own kind of hill" {
  climber = Runner { ..ordinary, climbing: 125 }
  expect speed_on(climber, 50) == speed_on(ordinary, 40)
  expect speed_on(climber, -50) == speed_on(ordinary, -50)

  descender = Runner { ..ordinary, descending: 125 }
  expect speed_on(descender, -40) == speed_on(ordinary, -50)
  expect speed_on(descender, 50) == speed_on(ordinary, 50)
}

test "a very steep descent is slower than a moderate one" {
  expect speed_on(ordinary, -200) == speed_on(ordinary, -100)
  expect speed_on(ordinary, -200) < speed_on(ordinary, -150)
}

test "a descent helps most at 15%, and not at all at 30%" {
  costs = [-149, -150, -151, -300].map(grade_m_per_km => {
    Ground(ordinary, Stretch { length_m: 1, grade_m_per_km }).hill_cost
  })

  expect costs == [776_500, 775_000, 776_500, 1_000_000]
}

test "a tailwind at most cancels the drag" {
  expect speed_on(ordinary, 0, 4_000) == 4_633
  expect speed_on(ordinary, 0, -6_000) == 5_208
  expect speed_on(ordinary, 0, -30_000) == 5_208
}

test "shelter saves more in a headwind, and nothing in a strong tailwind" {
  savings = [4_000, 0, -6_000].map(headwind => {
    ground = Ground { hill_cost: flat_cost, headwind }
    ground.effort_at(5_000, false) - ground.effort_at(5_000, true)
  })

  expect savings == [405, 125, 0]
}

test "on a still day, shelter is worth about 5 seconds a kilometre" {
  // This runner's pace is 180 seconds a kilometre, and these speeds are 176 and 174.
  steady = steady_effort(Runner { ..ordinary, pace_ms_per_km: 180_000 })
  ground = Ground { hill_cost: flat_cost, headwind: 0 }
  expect ground.effort_at(5_682, true) < steady < ground.effort_at(5_747, true)
}

test "going faster never costs less, and nor does leaving shelter" (
  ground: Ground,
  a: Speed,
  b: Speed,
) {
  is_sheltered = each(false, true)
  expect ground.effort_at(min(a, b), is_sheltered) <= ground.effort_at(max(a, b), is_sheltered)
  expect ground.effort_at(a, true) <= ground.effort_at(a, false)
}

test "the extremes of runner and road stay well inside the range of speeds" {
  slowest = Runner { pace_ms_per_km: 1_200_000, reserve_m: 0, climbing: 50 }
  fastest = Runner { pace_ms_per_km: 120_000, reserve_m: 0, descending: 150 }
  expect speed_on(slowest, 300, 30_000) > 150
  expect speed_on(fastest, -150, -30_000) < 15_000
}
