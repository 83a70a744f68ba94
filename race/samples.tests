// Hand-made legs, runners and strides for any test to use. fields.tests has the generated ones.

import ./course { Grade, Road, Stretch, StretchLength, Wind }
import ./effort { Speed }
import ./entries { Leg, Team }
import ./exchange { Cutoff }
import ./leg { Entrant, run_leg }
import ./runner { ReserveSize, Runner, Temperament }
import ./stride { Motion, Move, Stride }
import ./timing { Run }

pub fn flat(length_m: StretchLength, headwind_mm_per_s: Wind = 0, cutoff: Cutoff? = none) -> Leg {
  Leg { stretches: [Stretch { length_m, headwind_mm_per_s }], cutoff }
}

// Ten kilometres that climb and descend by turns.
pub fn rolling(length_m: StretchLength, grade: Grade) -> Leg {
  Leg {
    stretches: List.filled_by(10_000 / length_m, at => Stretch {
      length_m,
      grade_m_per_km: if at % 2 == 0 { grade } else { -grade },
    }),
  }
}

// With no reserve, a flat, still kilometre takes just the seconds that are given. At 200, that's
// 5 m/s.
pub fn runner_at(
  seconds_per_km: Int,
  reserve_m: ReserveSize = 0,
  temperament: Temperament = :balanced,
) -> Runner {
  Runner { pace_ms_per_km: seconds_per_km * 1_000, reserve_m, temperament }
}

pub fn runners_at(seconds_per_km: [Int]) -> List<Runner> {
  seconds_per_km.map(seconds => runner_at(seconds))
}

pub fn team_at(seconds_per_km: [Int]) -> Team { Team { lineup: runners_at(seconds_per_km) } }

// A second's stride by a runner who is up the road.
pub fn other_at(from_um: Int, speed: Speed = 5_000, team: Size = 1, start_ms: Int = 0) -> Stride {
  motion = Motion { start_ms, duration_ms: 1_000, from_um, speed }
  Stride { team, motion, move: :own_pace, sheltered_by: none, reserve_um: 0 }
}

// Races these runners, each of whom starts at the time that's beside them.
pub fn run_together(leg: Leg, starters: [(Runner, Int)]) -> List<Run> {
  run_leg(Road(leg.stretches), starters.map(((who, start_ms)) => Entrant { runner: who, start_ms }))
}

pub fn run_alone(leg: Leg, who: Runner, start_ms: Int = 0) -> Run {
  run_together(leg, [(who, start_ms)])[0]
}

pub fn moves(run: Run) -> List<Move> { run.spells.map(spell => spell.move) }
