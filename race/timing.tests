import ./effort
import ./stride { Motion }

// Times a leg from a start at 250 ms. Each step is a stride's speed, its move and its shelter.
fn time_steps(length_m: Int, steps: [(effort.Speed, Move, Size?)]) -> Run {
  var sheet = Sheet(250, length_m), clock_ms = 250, position_um = 0
  for (speed, move, sheltered_by) in steps {
    duration_ms = 1_000 - clock_ms % 1_000
    motion = Motion { start_ms: clock_ms, duration_ms, from_um: position_um, speed }
    sheet.record(Stride { team: 0, motion, move, sheltered_by, reserve_um: 7_999 })
    clock_ms += duration_ms
    position_um += speed * duration_ms
  }

  sheet.finished_run()
}

test "a time is rounded up to the millisecond, and an exact one is left alone" {
  expect [4_999, 5_000, 5_001].map(speed => time_steps(1, [(speed, :kicking, none)]).time_ms)
    == [201, 200, 200]
}

test "a spell begins at the last whole metre that the runner has passed" {
  run = time_steps(14, [(5_333, :chasing, none), (5_000, :chasing, none), (6_000, :kicking, none)])

  // The kick begins at 8.99975 m.
  expect run.spells == [
    Spell { move: :chasing, from_m: 0, elapsed_ms: 0 },
    Spell { move: :kicking, from_m: 8, elapsed_ms: 1_750 },
  ]
}

test "a split shows the shelter that the runner got, whatever they meant to do" {
  move = each(Move.all)
  sheltered_by: Size? = each(none, 3)
  run = time_steps(5, [(4_000, :own_pace, none), (4_000, move, sheltered_by)])
  expect run.splits
    == [Split { distance_m: 5, elapsed_ms: 1_250, reserve_mm: 7, move, sheltered_by }]
  expect run.sheltered_ms == if sheltered_by is none { 0 } else { 500 }
}
