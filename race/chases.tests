// Who chases a runner up the road, and what comes of it over a whole leg.

import ./runner { Temperament }
import ./samples { flat, moves, run_alone, run_together, runner_at }
import ./timing { Run }

// Returns the run of someone who starts some seconds behind a runner who is just as good.
fn run_behind(seconds: Int, temperament: Temperament, length_m: Int = 10_000) -> Run {
  who = runner_at(180, 250, temperament)
  run_together(flat(length_m), [(who, 0), (who, seconds * 1_000)])[1]
}

test "a chase costs reserve, ends in shelter, and beats running alone" {
  run = run_behind(8, :balanced)
  expect moves(run)[..2] == [:chasing, :sheltering]

  alone = run_alone(flat(10_000), runner_at(180, 250))
  expect run.splits[0].reserve_mm < alone.splits[0].reserve_mm - 25_000
  expect run.time_ms < alone.time_ms - 10_000
}

test "the bolder the runner, the wider the gap that they'll chase" {
  chases = [2, 8, 15, 30].map(seconds => {
    Temperament.all.map(temperament => moves(run_behind(seconds, temperament)).has(:chasing))
  })

  expect chases
    == [[true, true, true], [false, true, true], [false, false, true], [false, false, false]]
}

test "nobody chases a runner whom they couldn't catch before the kick" {
  expect moves(run_behind(8, :bold, 1_000)) == [:own_pace, :kicking]
}

test "nobody chases a runner whose pace they couldn't hold" {
  runs = run_together(flat(10_000), [(runner_at(170, 250), 0), (runner_at(190, 250), 2_000)])
  expect moves(runs[1]) == [:own_pace, :kicking]
}
