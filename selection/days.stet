// A trial's days, each with its own form and wind. They're drawn with no knowledge of the lineups,
// so every lineup meets the same ones.

import random
import ../race/course { Stretch, Wind }
import ../race/runner { Runner }
import ../sash { Leg, Team }
import ./refusal { Refusal, check_course_and_squad, has_good_spread, most_days }

// What lineups are tried against.
pub data Trial {
  legs: List<Leg>,
  // The coach's runners, of whom there can be up to 20.
  squad: List<Runner>,
  // The other teams. There may be none.
  rivals: List<Team>,
  // From 1 to 1,000.
  days: Int,
  // The same seed gives the same days.
  seed: u64,
  // A lineup is on target if it takes this place or a better one. It's 1 or more.
  target_place: Int,
  // The most that a leg's wind can be off on a day, either way.
  wind_spread_mm_per_s: Int = 0,
}

// What to pass to `run_race`. The coach's team is the first, and the rivals follow in their order.
pub data Race { legs: List<Leg>, teams: List<Team> }

// Returns the race that a lineup meets on one of the trial's days, which count from 0. The lineup
// has a squad position for each leg. If it's refused, it's named as the one at index 0.
export fn replay(trial: Trial, lineup: [Size], day: Int) -> Race fails Refusal uses nothing {
  trial.check()
  trial.check_lineup(lineup, 0)
  if not (0 <= day < trial.days) { fail :unknown_day(day, days: trial.days) }

  trial.race_on(day, lineup)
}

pub fn Trial.race_on(self, day: Int, lineup: [Size]) -> Race {
  var race = Race { legs: @legs_on(day), teams: @rivals_on(day) }
  race.teams.insert(0, Team { lineup: lineup.map(runner => @runner_on(day, runner)) })
  race
}

fn Trial.runner_on(self, day: Int, position: Size) -> Runner {
  runner = @squad[position]
  in_form(runner, draw(@seed, day, :squad, position, runner.form_spread_ms_per_km))
}

fn Trial.rivals_on(self, day: Int) -> List<Team> {
  List.filled_by(@rivals.size, rival => Team {
    lineup: List.filled_by(@legs.size, leg => {
      runner = @rivals[rival].lineup[leg]
      position = rival * @legs.size + leg
      in_form(runner, draw(@seed, day, :rivals, position, runner.form_spread_ms_per_km))
    }),
  })
}

fn Trial.legs_on(self, day: Int) -> List<Leg> {
  List.filled_by(@legs.size, leg => {
    in_wind(@legs[leg], draw(@seed, day, :wind, leg, @wind_spread_mm_per_s))
  })
}

fn in_form(runner: Runner, change: Int) -> Runner {
  Runner { ..runner, pace_ms_per_km: runner.pace_ms_per_km + change }
}

fn in_wind(leg: Leg, change: Int) -> Leg {
  stretches = leg.stretches.map(stretch => {
    Stretch { ..stretch, headwind_mm_per_s: stretch.headwind_mm_per_s + change }
  })

  Leg { stretches, cutoff: leg.cutoff }
}

type Subject = squad | rivals | wind

// Returns a whole number from minus to plus the spread. Every draw has a stream of its own, so that
// none depends on which others are made.
fn draw(seed: u64, day: Int, subject: Subject, position: Int, spread: Int) -> Int {
  var rng = random.stream(seed, (position * Subject.all.size + Int(subject)) * most_days + day)
  rng.below(2 * spread + 1) - spread
}

pub fn Trial.check(self) fails Refusal {
  check_course_and_squad(@legs, @squad)
  if not (1 <= @days <= most_days) { fail :wrong_day_count(days: @days) }
  if @target_place < 1 { fail :target_above_first(target_place: @target_place) }

  check_rivals(@rivals, @legs.size)
  check_wind_spread(@legs, @wind_spread_mm_per_s)
}

fn check_rivals(rivals: [Team], legs: Size) fails Refusal {
  for rival, team in rivals {
    if team.lineup.size != legs {
      fail :wrong_rival_size(rival, runners: team.lineup.size, legs)
    }

    if team.lineup.find_where(runner => not has_good_spread(runner)) is some(leg) {
      fail :bad_rival_form_spread(rival, leg, spread: team.lineup[leg].form_spread_ms_per_km)
    }
  }
}

fn check_wind_spread(legs: [Leg], spread: Int) fails Refusal {
  if spread < 0 { fail :negative_wind_spread(spread) }

  for at, leg in legs {
    if leg.stretches.find_where(stretch => not has_room_for(spread, stretch)) is some(stretch) {
      fail :wind_spread_too_wide(leg: at, stretch, spread)
    }
  }
}

fn has_room_for(spread: Int, stretch: Stretch) -> Bool {
  stretch.headwind_mm_per_s.abs().checked_add(spread) is some(most) and Wind.of(most) is not none
}

// `index` is where the lineup stands in the caller's list.
pub fn Trial.check_lineup(self, lineup: [Size], index: Size) fails Refusal {
  if lineup.size != @legs.size {
    fail :wrong_lineup_size(lineup: index, runners: lineup.size, legs: @legs.size)
  }

  for leg, runner in lineup {
    if runner >= @squad.size { fail :unknown_runner_in_lineup(lineup: index, leg, runner) }
    if lineup[..leg].has(runner) { fail :runner_twice(lineup: index, leg, runner) }
  }
}
