import ./samples { runner_at }

// The tailwind cancels all drag. A metre of these costs 1, 1.2 and 0.85.
const hills = Road([0, 50, -100].map(grade_m_per_km => {
  Stretch { length_m: 2, grade_m_per_km, headwind_mm_per_s: -30_000 }
}))

fn path_from(from_um: Int, duration_ms: StrideTime = 1_000) -> Path {
  Path(runner_at(200), hills, Motion { start_ms: 0, duration_ms, from_um, speed: 1 })
}

test "a stride pays for its share of each stretch that it covers" {
  expect [2_000, 3_000, 5_000].map(speed => path_from(0).effort_at(speed, false))
    == [2_000, 3_200, 5_250]
  expect path_from(1_500_000, 250).effort_at(4_000, false) == 4_400
}

test "the last stretch goes on past the line" {
  expect path_from(5_000_000).effort_at(10_000, false) == 8_500
}
