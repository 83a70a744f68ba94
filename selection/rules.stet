// What may be asked of a shortlist or a trial, and what a day may change. Only claims use these.
// Their numbers are written out, and not shared with the code, so that a slip in the code can't
// change them too.

import ../race/course { Stretch }
import ../race/entries { Leg }
import ../race/runner { Runner }
import ./days { Race, Trial }

pub spec fn is_course_and_squad(legs: [Leg], squad: [Runner]) -> Bool {
  1 <= legs.size <= squad.size <= 20
    and legs[0].cutoff is none
    and every leg in legs { leg.stretches.size > 0 }
    and every runner in squad { stays_in_range(runner) }
}

pub spec fn stays_in_range(runner: Runner) -> Bool {
  (pace, spread) = (runner.pace_ms_per_km, runner.form_spread_ms_per_km)
  spread >= 0 and pace - spread >= 120_000 and pace + spread <= 1_200_000
}

pub spec fn is_trial(trial: Trial) -> Bool {
  is_course_and_squad(trial.legs, trial.squad)
    and 1 <= trial.days <= 1_000
    and trial.target_place >= 1
    and every rival in trial.rivals {
      rival.lineup.size == trial.legs.size
        and every runner in rival.lineup { stays_in_range(runner) }
    }
    and trial.wind_spread_mm_per_s >= 0
    and every leg in trial.legs {
      every stretch in leg.stretches {
        stretch.headwind_mm_per_s.abs() + trial.wind_spread_mm_per_s <= 30_000
      }
    }
}

// Each leg has a runner from the squad, and nobody runs twice.
pub spec fn is_lineup(lineup: [Size], legs: Int, runners: Int) -> Bool {
  lineup.size == legs and every leg, runner in lineup {
    runner < runners and every earlier in 0..leg { lineup[earlier] != runner }
  }
}

// The race has the trial's course, the lineup and then the rivals. Only paces and winds differ.
pub spec fn is_within_spreads(race: Race, trial: Trial, lineup: [Size]) -> Bool {
  race.legs.size == trial.legs.size == lineup.size
    and race.teams.size == 1 + trial.rivals.size
    and every team in race.teams { team.lineup.size == lineup.size }
    and every at, leg in race.legs {
      is_weather_on(leg, trial.legs[at], trial.wind_spread_mm_per_s)
    }
    and every leg, runner in race.teams[0].lineup {
      trial.squad.get(lineup[leg]) is some(usual) and is_form_of(runner, usual)
    }
    and every rival, team in trial.rivals {
      team.lineup.size == lineup.size
        and every leg, usual in team.lineup { is_form_of(race.teams[1 + rival].lineup[leg], usual) }
    }
}

spec fn is_form_of(runner: Runner, usual: Runner) -> Bool {
  (runner.pace_ms_per_km - usual.pace_ms_per_km).abs() <= usual.form_spread_ms_per_km
    and Runner { ..runner, pace_ms_per_km: usual.pace_ms_per_km } == usual
}

spec fn is_weather_on(leg: Leg, usual: Leg, spread: Int) -> Bool {
  leg.cutoff == usual.cutoff
    and leg.stretches.size == usual.stretches.size
    and every at, stretch in leg.stretches {
      before = usual.stretches[at]
      change = stretch.headwind_mm_per_s - before.headwind_mm_per_s
      change.abs() <= spread
        and change == leg.stretches[0].headwind_mm_per_s - usual.stretches[0].headwind_mm_per_s
        and Stretch { ..stretch, headwind_mm_per_s: before.headwind_mm_per_s } == before
    }
}
