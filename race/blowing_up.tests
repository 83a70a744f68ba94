// What comes of hanging on to a pack that's too fast, for each temperament.

import ./entries { Leg }
import ./fields { AnyRunner, AnyStretch, Delay }
import ./runner { Temperament }
import ./samples { flat, moves, run_together, runner_at }
import ./timing { Run }

// Returns the run of someone who starts level with a runner of three minutes a kilometre.
fn run_with_star(seconds_per_km: Int, temperament: Temperament) -> Run {
  who = runner_at(seconds_per_km, 250, temperament)
  run_together(flat(10_000), [(runner_at(180, 250), 0), (who, 0)])[1]
}

test "a bold runner who hangs on too long blows up, and loses to a patient one" {
  bold = run_with_star(189, :bold)
  expect moves(bold) == [:sheltering, :spent]
  expect bold.time_ms > run_with_star(189, :patient).time_ms

  // From then on there's no reserve, no kick, and a pace well below the runner's own.
  expect bold.splits[8..].all(split => split.move == :spent and split.reserve_mm == 0)
  expect bold.splits[9].elapsed_ms - bold.splits[8].elapsed_ms > 198_000
}

test "when the pack is only just too fast, hanging on pays" {
  expect run_with_star(186, :bold).time_ms < run_with_star(186, :patient).time_ms - 10_000
}

test "a balanced runner overspends for a while, and then lets go in time" {
  run = run_with_star(186, :balanced)
  expect moves(run) == [:sheltering, :dropping_back, :own_pace, :kicking]
  expect run.spells[1].from_m > run_with_star(186, :patient).spells[1].from_m + 1_000
}

test "a bold runner with no reserve doesn't blow up at the gun, and races as a balanced one" {
  races = [Temperament.bold, :balanced].map(temperament => {
    run_together(flat(10_000), [(runner_at(180, 0, temperament), 0), (runner_at(178), 0)])
  })

  expect races[0].all(run => not moves(run).has(:spent))
  expect races[0] == races[1]
}

test "in any leg, a bold runner with no reserve races just as a balanced one, and is never spent" (
  stretches: [AnyStretch; 3],
  starters: [(AnyRunner, Delay); 4],
) {
  leg = Leg { stretches: stretches.map(drawn => drawn.stretch()) }
  field = starters.map(((who, start_ms)) => (who.runner(), Int(start_ms)))
  races = [Temperament.bold, :balanced].map(temperament => {
    run_together(leg, field + [(runner_at(186, 0, temperament), field[0].1)])
  })

  expect not moves(races[0][4]).has(:spent)
  expect races[0] == races[1]
}
