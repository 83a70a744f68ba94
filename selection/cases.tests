// The course and the squad that most of the tests use. The road is flat and still, and nobody has a
// reserve, so each kilometre takes just the seconds that are given.

import ../race/course { Stretch }
import ../race/runner { Runner }
import ../sash { Leg }

pub fn flat(length_m: course.StretchLength) -> Leg { Leg { stretches: [Stretch { length_m }] } }

// A leg of 1 km and then one of 2 km, with a cutoff a minute behind the leader.
pub fn two_legs() -> List<Leg> {
  [flat(1_000), Leg { ..flat(2_000), cutoff: :behind_leader_ms(60_000) }]
}

pub fn runners_of(seconds: [Int]) -> List<Runner> {
  seconds.map(time => Runner { pace_ms_per_km: time * 1_000, reserve_m: 0 })
}

// They're called A, B and C.
pub fn trio() -> List<Runner> { runners_of([200, 250, 160]) }

// "AC" has A on the first leg and C on the second.
pub fn spell(lineup: [Size]) -> Text { lineup.map(runner => "{Char(u8(65 + runner))}").join("") }
