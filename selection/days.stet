// A trial's days, each with its own form and wind. They're drawn with no knowledge of the lineups,
// so every lineup meets the same ones.

part days_proof

import ../race/course { Stretch }
import ../race/entries { Leg, Team }
import ../race/runner { Runner }
import ./checks { check_lineup, check_trial }
import ./draws { draw }
import ./refusal { Refusal }
import ./rules { is_lineup, is_trial, is_within_spreads }

// What lineups are tried against.
pub data Trial {
  legs: List<Leg>,
  // The coach's runners, of whom there can be up to 20.
  squad: List<Runner>,
  // The other teams. There may be none.
  rivals: List<Team>,
  // From 1 to 1,000.
  days: Int,
  // The same seed gives the same days.
  seed: u64,
  // A lineup is on target if it takes this place or a better one. It's 1 or more.
  target_place: Int,
  // The most that a leg's wind can be off on a day, either way.
  wind_spread_mm_per_s: Int = 0,
}

// What to pass to `run_race`. The coach's team is the first, and the rivals follow in their order.
pub data Race { legs: List<Leg>, teams: List<Team> }

// Returns the race that a lineup meets on one of the trial's days, which count from 0. The lineup
// has a squad position for each leg. If it's refused, it's named as the one at index 0.
export fn replay(trial: Trial, lineup: [Size], day: Int) -> Race fails Refusal uses nothing {
  claim succeeds
    == (is_trial(trial)
      and is_lineup(lineup, trial.legs.size, trial.squad.size)
      and 0 <= day < trial.days)

  claim if succeeds { result == trial.race_on(day, lineup) }
  claim if succeeds { is_within_spreads(result, trial, lineup) }

  check_trial(trial)
  check_lineup(trial, lineup, 0)
  if not (0 <= day < trial.days) { fail :unknown_day(day, days: trial.days) }

  trial.race_on(day, lineup)
}

pub fn Trial.race_on(self, day: Int, lineup: [Size]) -> Race {
  var race = Race { legs: @legs_on(day), teams: @rivals_on(day) }
  race.teams.insert(0, Team { lineup: lineup.map(runner => @runner_on(day, runner)) })
  race
}

fn Trial.runner_on(self, day: Int, position: Size) -> Runner {
  runner = @squad[position]
  in_form(runner, draw(@seed, day, :squad(position), runner.form_spread_ms_per_km))
}

fn Trial.rivals_on(self, day: Int) -> List<Team> {
  List.filled_by(@rivals.size, rival => Team {
    lineup: List.filled_by(@legs.size, leg => {
      runner = @rivals[rival].lineup[leg]
      in_form(runner, draw(@seed, day, :rival(rival, leg), runner.form_spread_ms_per_km))
    }),
  })
}

fn Trial.legs_on(self, day: Int) -> List<Leg> {
  List.filled_by(@legs.size, leg => {
    in_wind(@legs[leg], draw(@seed, day, :wind(leg), @wind_spread_mm_per_s))
  })
}

fn in_form(runner: Runner, change: Int) -> Runner {
  Runner { ..runner, pace_ms_per_km: runner.pace_ms_per_km + change }
}

fn in_wind(leg: Leg, change: Int) -> Leg {
  stretches = leg.stretches.map(stretch => {
    Stretch { ..stretch, headwind_mm_per_s: stretch.headwind_mm_per_s + change }
  })

  Leg { stretches, cutoff: leg.cutoff }
}
