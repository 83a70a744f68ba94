// Generated races. Most runners are close in pace, since otherwise they'd never form packs.

import ./course { Stretch }
import ./runner { Runner }

type Length = Int where 1 <= it <= 600
type Handicap = Int where 0 <= it <= 12_000
type SmallReserve = Int where 0 <= it <= 120

pub data AnyStretch { length_m: Length, grade: course.Grade, wind: course.Wind, is_harsh: Bool }

pub fn AnyStretch.stretch(self) -> Stretch {
  softening = if @is_harsh { 1 } else { 8 }
  Stretch {
    length_m: @length_m,
    grade_m_per_km: @grade / softening,
    headwind_mm_per_s: @wind / softening,
  }
}

type Straight = Int where 0 <= it <= 2_500
type Stretches = List<AnyStretch> where 1 <= it.size <= 4

// A leg's road. Its first stretch may be followed by a long flat one, so that many legs pass a
// kilometre mark or two, and have room for tactics before the kick.
pub data AnyRoad { drawn: Stretches, straight_m: Straight, is_long: Bool }

pub fn AnyRoad.stretches(self) -> List<Stretch> {
  var stretches = @drawn.map(drawn => drawn.stretch())
  length_m = @straight_m + if @is_long { 1_500 } else { 0 }
  if length_m > 0 { stretches.insert(1, Stretch { length_m }) }
  stretches
}

pub type AnyRunner = rival(Handicap, SmallReserve, runner.Temperament) | twin | outsider(Runner)

pub fn AnyRunner.runner(self) -> Runner {
  match self {
    :rival(handicap, reserve_m, temperament) => Runner {
      pace_ms_per_km: 180_000 + handicap,
      reserve_m,
      temperament,
    }
    :twin => Runner { pace_ms_per_km: 180_000, reserve_m: 60 }
    :outsider(who) => who
  }
}

// How late a runner starts a leg, in milliseconds.
pub type Delay = Int where 0 <= it <= 5_000

// README.md gives its tested bounds for these ranges.
pub type UsualPace = Int where 160_000 <= it <= 260_000
pub type UsualReserve = Int where 0 <= it <= 400
pub type UsualWind = Int where -8_000 <= it <= 8_000
pub type UsualGrade = Int where -65 <= it <= 65
