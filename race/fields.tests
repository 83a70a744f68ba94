// Generated races. Most runners are close in pace, since otherwise they'd never form packs.

import ./course { Stretch }
import ./runner { Runner }

type Length = Int where 1 <= it <= 600
type Handicap = Int where 0 <= it <= 12_000
type SmallReserve = Int where 0 <= it <= 120

pub data AnyStretch { length_m: Length, grade: course.Grade, wind: course.Wind, is_harsh: Bool }

pub fn AnyStretch.stretch(self) -> Stretch {
  softening = if @is_harsh { 1 } else { 8 }
  Stretch {
    length_m: @length_m,
    grade_m_per_km: @grade / softening,
    headwind_mm_per_s: @wind / softening,
  }
}

pub type AnyRunner = rival(Handicap, SmallReserve, runner.Temperament) | twin | outsider(Runner)

pub fn AnyRunner.runner(self) -> Runner {
  match self {
    :rival(handicap, reserve_m, temperament) => Runner {
      pace_ms_per_km: 180_000 + handicap,
      reserve_m,
      temperament,
    }
    :twin => Runner { pace_ms_per_km: 180_000, reserve_m: 60 }
    :outsider(who) => who
  }
}
