import ./course { Stretch }
import ./samples { other_at, runner_at }

test "a bold runner blows up only at the first second that they can't pay for" {
  road = Road([Stretch { length_m: 10_000 }])
  reserve_m = each(1..=40)
  var racer = Racer(0, runner_at(200, reserve_m, :bold), 0)

  // Each second behind this leader takes 5,288, which is 80 mm more than the steady effort.
  var seconds = 0
  loop {
    leader = other_at(racer.position_um + 1_500_000, 5_195, start_ms: racer.clock_ms)
    if racer.run(road, [leader], 1_000).move is not :sheltering { break }
    seconds += 1
  }

  expect racer.reserve.is_spent
  expect seconds == reserve_m * 1_000 / 80
}
