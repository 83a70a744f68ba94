// The numbers here are written out, so that a change to one of the module's constants is noticed.

import ./course { Stretch }
import ./runner { Temperament }
import ./samples { other_at, runner_at }

const level = Road([Stretch { length_m: 10_000 }])

// Someone whose pace is 5 m/s, and whose steady effort is 5,208.
fn at_start(temperament: Temperament, reserve_m: Int, remaining_m: Int = 10_000) -> Situation {
  runner = runner_at(200, reserve_m, temperament)
  motion = Motion { start_ms: 0, duration_ms: 1_000, from_um: 0, speed: 5_000 }
  Situation {
    runner,
    road: level,
    path: Path(runner, level, motion),
    reserve: Reserve(runner),
    clock_ms: 0,
    position_um: 0,
    remaining_um: remaining_m * 1_000_000,
    last: Plan { move: :own_pace, speed: 5_000 },
  }
}

// Returns the same situation, but with this move in the last stride.
fn Situation.after(self, move: Move, target: Size? = none) -> Situation {
  Situation { ..self, last: Plan { ..@last, move, target } }
}

test "the kick begins just 400 m from the line, in a pack or out of one" {
  at_the_mark = at_start(each(Temperament.all), 10, remaining_m: 400)
  just_short = Situation { ..at_the_mark, remaining_um: 400_000_001 }
  pack = [other_at(1_500_000, 5_100)]
  expect [at_the_mark, just_short].map(own => choose_plan(own, []).move) == [:kicking, :own_pace]
  expect [at_the_mark, just_short].map(own => choose_plan(own, pack).move)
    == [:kicking, :sheltering]
}

test "a runner who could afford any chase makes one from 100 m back, and no further" {
  own = at_start(:bold, 2_000, remaining_m: 40_000)
  moves = [3_000_000, 3_000_001, 100_000_000, 100_000_001].map(gap_um => {
    choose_plan(own, [other_at(gap_um, 5_200)]).move
  })

  expect moves == [:sheltering, :chasing, :chasing, :own_pace]
}

test "a runner who has blown up runs at 93% of their steady effort, even in a pack or at the line" {
  var own = at_start(:bold, 250, remaining_m: each(10_000, 100))
  own.reserve.blow_up()

  // 93% of 5,208 is 4,843, and this speed costs just that.
  expect choose_plan(own, [other_at(1_500_000, 4_700)]) == Plan { move: :spent, speed: 4_673 }
  expect own.path.effort_at(4_673, false) == 4_843
}

test "a patient runner lets go at the planned effort, a balanced one later, and a bold one last" {
  fastest_packs = Temperament.all.map(temperament => {
    var speed = 5_200
    own = at_start(temperament, 280)
    while choose_plan(own, [other_at(1_500_000, speed + 1)]).move is :sheltering { speed += 1 }
    own.path.effort_at(speed, true)
  })

  // The plan is 5,208 and 125 from the reserve. The others add 0.8% and 2.5% of the 5,208.
  expect fastest_packs == [5_333, 5_374, 5_463]
}

test "a follower eases off when too close, and speeds up when slipping out of shelter" {
  speeds = [999_999, 1_000_000, 2_000_000, 2_000_001].map(gap_um => {
    choose_plan(at_start(:balanced, 280), [other_at(gap_um, 5_150)]).speed
  })

  expect speeds == [5_120, 5_150, 5_150, 5_180]
}

test "a follower changes speed for a hill on reaching it, and not when the leader does" {
  // The leader is over the top, and this runner has a metre of the climb left.
  road = Road([Stretch { length_m: 1, grade_m_per_km: 50 }, Stretch { length_m: 10_000 }])
  own = at_start(each(Temperament.all), 0)
  path = Path(own.runner, road, own.motion_at(5_000))

  // That metre costs a fifth more, which loses them nearly 200 mm.
  expect choose_plan(Situation { ..own, road, path }, [other_at(1_500_000, 5_000)])
    == Plan { move: :sheltering, speed: 4_822, target: 1 }
}

test "only a bold runner follows a pack into a second that they can't pay for" {
  // They could all afford this pace in shelter, but they're still alongside, with nothing left.
  moves = Temperament.all.map(temperament => {
    var own = at_start(temperament, 1)
    own.reserve.pay(own.reserve.steady + 1_000, 1_000)
    choose_plan(own, [other_at(100_000, 5_100)]).move
  })

  expect moves == [:dropping_back, :dropping_back, :sheltering]
}

test "a balanced runner stops overspending when a tenth of the reserve is left" {
  moves = [251_999, 252_000].map(spent_mm => {
    var own = at_start(:balanced, 280)
    own.reserve.pay(own.reserve.steady + spent_mm, 1_000)
    choose_plan(own, [other_at(1_500_000, 5_150)]).move
  })

  expect moves == [:sheltering, :dropping_back]
}

test "a tired bold runner hangs on to a pack that they wouldn't join" {
  var own = at_start(:bold, 280)
  own.reserve.pay(own.reserve.steady + 252_000, 1_000)
  pack = [other_at(1_500_000, 5_300)]
  expect choose_plan(own.after(:sheltering), pack).move == :sheltering
  expect choose_plan(own, pack).move == :dropping_back
}

test "a chase may cost 10%, 30% or 60% of the reserve, by temperament" {
  // Each metre of this chase costs 1.61 m more than planned, and it ends 3 m behind.
  widest_gaps_m = Temperament.all.map(temperament => {
    var gap_m = 3
    own = at_start(temperament, 140)
    while choose_plan(own, [other_at((gap_m + 1) * 1_000_000, 5_120)]).move is :chasing {
      gap_m += 1
    }

    gap_m
  })

  expect widest_gaps_m == [11, 29, 55]
}

test "a chase has to end before the kick" {
  // These would end 432 m and 397 m from the line.
  own = at_start(:bold, 40, remaining_m: 500)
  expect [5_000_000, 6_000_000].map(gap_um => choose_plan(own, [other_at(gap_um, 5_150)]).move)
    == [:chasing, :own_pace]
}

test "nobody plans more than 115% of their steady effort, alone or in a chase" {
  // That's 5,989.
  fresh = at_start(:bold, 10_000)
  expect choose_plan(fresh, []).speed == fresh.path.speed_for(5_989)

  // These chases would take 5,968 and 6,028.
  own = at_start(:bold, 1_200)
  expect [5_500, 5_550].map(speed => choose_plan(own, [other_at(4_000_000, speed)]).move)
    == [:chasing, :own_pace]
}

test "a runner who has let a pack go is dropping back until it's 20 m away" {
  own = at_start(:balanced, 0).after(each(Move.sheltering, Move.dropping_back))
  expect [20_000_000, 20_000_001].map(gap_um => choose_plan(own, [other_at(gap_um, 5_500)]).move)
    == [:dropping_back, :own_pace]
}

// Returns what the slowest runner who is worth following would cost in the open.
fn slowest_followed(own: Situation) -> Effort {
  var speed = 4_900
  while choose_plan(own, [other_at(1_500_000, speed)]).move is :own_pace { speed += 1 }
  own.path.effort_at(speed, false)
}

test "a slower runner is worth following if a third of the shelter makes up for it" {
  // The plan is 5,333, and shelter saves 131. Another 2 is allowed for rounding.
  expect slowest_followed(at_start(:balanced, 280)) == 5_288
}

test "nobody takes a pace below their steady effort, or gives up ground that they can't win back" {
  // These plan 5,208, 5,225 and their limit of 5,989.
  expect [0, 40, 10_000].map(reserve_m => slowest_followed(at_start(:balanced, reserve_m)))
    == [5_206, 5_206, 5_987]
}

test "a runner puts up with 0.4% less from the one whom they're already with, and from no other" {
  own = at_start(:balanced, 0)
  expect [1, 2].map(team => slowest_followed(own.after(:sheltering, target: team)))
    == [5_188, 5_206]
}

test "a runner who is dropping back needs 1% to spare, to rejoin a pack or to chase it" {
  // In shelter these take 5,281 and 5,282, and the plan is 5,333.
  own = at_start(:patient, 280)
  dropped = own.after(:dropping_back)
  expect [5_188, 5_189].map(speed => choose_plan(dropped, [other_at(1_500_000, speed)]).move)
    == [:sheltering, :dropping_back]

  up_the_road = [other_at(4_000_000, 5_200)]
  expect [own, dropped].map(each_one => choose_plan(each_one, up_the_road).move)
    == [:chasing, :dropping_back]
}

test "a runner who reaches a climb first is chased just as hard as on the flat" {
  own = at_start(:bold, 200)
  road = Road([Stretch { length_m: 10 }, Stretch { length_m: 10_000, grade_m_per_km: 50 }])

  // 5,120 mm/s on the flat is the same effort as 4,342 on this climb.
  on_the_flat = choose_plan(own, [other_at(12_000_000, 5_120)])
  on_the_climb = choose_plan(Situation { ..own, road }, [other_at(12_000_000, 4_342)])
  expect [on_the_flat.move, on_the_climb.move] == [:chasing, :chasing]
  expect (on_the_flat.speed - on_the_climb.speed).abs() < 10
}
