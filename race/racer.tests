import ./course { Stretch }

test "a bold runner blows up only at the first second that they can't pay for" {
  road = Road([Stretch { length_m: 10_000 }])
  reserve_m = each(1..=40)
  var racer = Racer(0, Runner { pace_ms_per_km: 200_000, reserve_m, temperament: :bold }, 0)

  // Each second behind this leader takes 5,288, which is 80 mm more than the steady effort.
  var seconds = 0
  loop {
    from_um = racer.position_um + 1_500_000
    motion = Motion { start_ms: racer.clock_ms, duration_ms: 1_000, from_um, speed: 5_195 }
    leader = Stride { team: 1, motion, move: :own_pace, sheltered_by: none, reserve_um: 0 }
    if racer.run(road, [leader], 1_000).move is not :sheltering { break }
    seconds += 1
  }

  expect racer.reserve.is_spent
  expect seconds == reserve_m * 1_000 / 80
}
