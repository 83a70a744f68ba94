// What may be asked of a shortlist or a trial. Only claims use these. Their numbers are written
// out, and not shared with the code, so that a slip in the code can't change them too.

import ../race/runner { Runner }
import ../sash { Leg }
import ./days { Trial }

pub spec fn is_course_and_squad(legs: [Leg], squad: [Runner]) -> Bool {
  1 <= legs.size <= squad.size <= 20
    and legs[0].cutoff is none
    and every leg in legs { leg.stretches.size > 0 }
    and every runner in squad { stays_in_range(runner) }
}

pub spec fn stays_in_range(runner: Runner) -> Bool {
  (pace, spread) = (runner.pace_ms_per_km, runner.form_spread_ms_per_km)
  spread >= 0 and pace - spread >= 120_000 and pace + spread <= 1_200_000
}

pub spec fn is_trial(trial: Trial) -> Bool {
  is_course_and_squad(trial.legs, trial.squad)
    and 1 <= trial.days <= 1_000
    and trial.target_place >= 1
    and every rival in trial.rivals {
      rival.lineup.size == trial.legs.size
        and every runner in rival.lineup { stays_in_range(runner) }
    }
    and trial.wind_spread_mm_per_s >= 0
    and every leg in trial.legs {
      every stretch in leg.stretches {
        stretch.headwind_mm_per_s.abs() + trial.wind_spread_mm_per_s <= 30_000
      }
    }
}

// Each leg has a runner from the squad, and nobody runs twice.
pub spec fn is_lineup(lineup: [Size], legs: Int, runners: Int) -> Bool {
  lineup.size == legs and every leg, runner in lineup {
    runner < runners and every earlier in 0..leg { lineup[earlier] != runner }
  }
}
