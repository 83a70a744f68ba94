// A trial's days, each with its own form and wind. They're drawn with no knowledge of the lineups,
// so every lineup meets the same ones.

import random
import ../race/course { Stretch }
import ../race/runner { Runner }
import ../sash { Leg, Team }
import ./checks { check_lineup, check_trial }
import ./limits { most_days, most_runners }
import ./refusal { Refusal }
import ./rules { is_lineup, is_trial }

// What lineups are tried against.
pub data Trial {
  legs: List<Leg>,
  // The coach's runners, of whom there can be up to 20.
  squad: List<Runner>,
  // The other teams. There may be none.
  rivals: List<Team>,
  // From 1 to 1,000.
  days: Int,
  // The same seed gives the same days.
  seed: u64,
  // A lineup is on target if it takes this place or a better one. It's 1 or more.
  target_place: Int,
  // The most that a leg's wind can be off on a day, either way.
  wind_spread_mm_per_s: Int = 0,
}

// What to pass to `run_race`. The coach's team is the first, and the rivals follow in their order.
pub data Race { legs: List<Leg>, teams: List<Team> }

// Returns the race that a lineup meets on one of the trial's days, which count from 0. The lineup
// has a squad position for each leg. If it's refused, it's named as the one at index 0.
export fn replay(trial: Trial, lineup: [Size], day: Int) -> Race fails Refusal uses nothing {
  claim succeeds
    == (is_trial(trial)
      and is_lineup(lineup, trial.legs.size, trial.squad.size)
      and 0 <= day < trial.days)

  claim if succeeds { result == trial.race_on(day, lineup) }
  claim if succeeds { is_within_spreads(result, trial, lineup) }

  check_trial(trial)
  check_lineup(trial, lineup, 0)
  if not (0 <= day < trial.days) { fail :unknown_day(day, days: trial.days) }

  trial.race_on(day, lineup)
}

// The race has the trial's course, the lineup and then the rivals. Only paces and winds differ.
spec fn is_within_spreads(race: Race, trial: Trial, lineup: [Size]) -> Bool {
  race.legs.size == trial.legs.size == lineup.size
    and race.teams.size == 1 + trial.rivals.size
    and every team in race.teams { team.lineup.size == lineup.size }
    and every at, leg in race.legs {
      is_weather_on(leg, trial.legs[at], trial.wind_spread_mm_per_s)
    }
    and every leg, runner in race.teams[0].lineup {
      trial.squad.get(lineup[leg]) is some(usual) and is_form_of(runner, usual)
    }
    and every rival, team in trial.rivals {
      team.lineup.size == lineup.size
        and every leg, usual in team.lineup { is_form_of(race.teams[1 + rival].lineup[leg], usual) }
    }
}

spec fn is_form_of(runner: Runner, usual: Runner) -> Bool {
  (runner.pace_ms_per_km - usual.pace_ms_per_km).abs() <= usual.form_spread_ms_per_km
    and Runner { ..runner, pace_ms_per_km: usual.pace_ms_per_km } == usual
}

spec fn is_weather_on(leg: Leg, usual: Leg, spread: Int) -> Bool {
  leg.cutoff == usual.cutoff
    and leg.stretches.size == usual.stretches.size
    and every at, stretch in leg.stretches {
      before = usual.stretches[at]
      change = stretch.headwind_mm_per_s - before.headwind_mm_per_s
      change.abs() <= spread
        and change == leg.stretches[0].headwind_mm_per_s - usual.stretches[0].headwind_mm_per_s
        and Stretch { ..stretch, headwind_mm_per_s: before.headwind_mm_per_s } == before
    }
}

// Any two lineups meet the same winds and rivals on a day, and a runner has the same form in both.
// That holds even if the trials differ in their number of days or their target.
pub proof fn lineups_meet_the_same_days(
  trial: Trial,
  other: Trial,
  ours: [Size],
  theirs: [Size],
  day: Int,
) {
  require other == Trial { ..trial, days: other.days, target_place: other.target_place }
  claim if replay(trial, ours, day) returns a {
    if replay(other, theirs, day) returns b {
      a.legs == b.legs and a.teams[1..] == b.teams[1..] and every i, runner in ours {
        every j, same in theirs {
          if runner == same { a.teams[0].lineup[i] == b.teams[0].lineup[j] }
        }
      }
    }
  }
}

// Whatever else two trials differ in, such as their numbers of legs and rivals, a draw is the same
// in both if it has the same seed, day, spread and owner.
pub proof fn draws_depend_on_nothing_else(
  one: Trial,
  other: Trial,
  ours: [Size],
  theirs: [Size],
  day: Int,
  rival: Size,
  leg: Size,
) {
  require one.seed == other.seed and leg < one.legs.size
  claim if replay(one, ours, day) returns a {
    if replay(other, theirs, day) returns b {
      (if leg < other.legs.size and one.wind_spread_mm_per_s == other.wind_spread_mm_per_s {
        wind_change(a.legs[leg], one.legs[leg]) == wind_change(b.legs[leg], other.legs[leg])
      })
        and (every their_leg, position in theirs {
          if position == ours[leg] {
            has_same_change(
              a.teams[0].lineup[leg],
              one.squad[position],
              b.teams[0].lineup[their_leg],
              other.squad[position],
            )
          }
        })
        and (if leg < other.legs.size and rival < min(one.rivals.size, other.rivals.size) {
          has_same_change(
            a.teams[1 + rival].lineup[leg],
            one.rivals[rival].lineup[leg],
            b.teams[1 + rival].lineup[leg],
            other.rivals[rival].lineup[leg],
          )
        })
    }
  }
}

spec fn wind_change(leg: Leg, usual: Leg) -> Int {
  (leg.stretches.first()?.headwind_mm_per_s else 0)
    - (usual.stretches.first()?.headwind_mm_per_s else 0)
}

spec fn has_same_change(a: Runner, usual_a: Runner, b: Runner, usual_b: Runner) -> Bool {
  if usual_a.form_spread_ms_per_km == usual_b.form_spread_ms_per_km {
    a.pace_ms_per_km - usual_a.pace_ms_per_km == b.pace_ms_per_km - usual_b.pace_ms_per_km
  }
}

pub fn Trial.race_on(self, day: Int, lineup: [Size]) -> Race {
  var race = Race { legs: @legs_on(day), teams: @rivals_on(day) }
  race.teams.insert(0, Team { lineup: lineup.map(runner => @runner_on(day, runner)) })
  race
}

fn Trial.runner_on(self, day: Int, position: Size) -> Runner {
  runner = @squad[position]
  in_form(runner, draw(@seed, day, :squad(position), runner.form_spread_ms_per_km))
}

fn Trial.rivals_on(self, day: Int) -> List<Team> {
  List.filled_by(@rivals.size, rival => Team {
    lineup: List.filled_by(@legs.size, leg => {
      runner = @rivals[rival].lineup[leg]
      in_form(runner, draw(@seed, day, :rival(rival, leg), runner.form_spread_ms_per_km))
    }),
  })
}

fn Trial.legs_on(self, day: Int) -> List<Leg> {
  List.filled_by(@legs.size, leg => {
    in_wind(@legs[leg], draw(@seed, day, :wind(leg), @wind_spread_mm_per_s))
  })
}

fn in_form(runner: Runner, change: Int) -> Runner {
  Runner { ..runner, pace_ms_per_km: runner.pace_ms_per_km + change }
}

fn in_wind(leg: Leg, change: Int) -> Leg {
  stretches = leg.stretches.map(stretch => {
    Stretch { ..stretch, headwind_mm_per_s: stretch.headwind_mm_per_s + change }
  })

  Leg { stretches, cutoff: leg.cutoff }
}

type Day = Int where 0 <= it < most_days

// A course has no more legs than its squad has runners.
type LegIndex = Int where 0 <= it < most_runners

// Whose a draw is.
type Owner = squad(position: Size) | rival(rival: Size, leg: LegIndex) | wind(leg: LegIndex)

// Returns a whole number from minus to plus the spread. Every draw has a stream of its own, so that
// none depends on which others are made.
fn draw(seed: u64, day: Day, owner: Owner, spread: Int) -> Int {
  claim -spread <= result <= spread

  var rng = random.stream(seed, stream_of(day, owner))
  rng.below(2 * spread + 1) - spread
}

// The three kinds of owner take turns. Every rival has room for the most legs, and every owner for
// the most days, so that a trial's own size plays no part.
fn stream_of(day: Day, owner: Owner) -> Int {
  turn = match owner {
    :squad(position) => position * 3
    :rival(rival, leg) => (rival * most_runners + leg) * 3 + 1
    :wind(leg) => leg * 3 + 2
  }

  turn * most_days + day
}

pub proof fn no_two_draws_share_a_stream(day: Day, owner: Owner, other_day: Day, other: Owner) {
  claim if stream_of(day, owner) == stream_of(other_day, other) {
    day == other_day and owner == other
  }
}
