// Races lineups over a trial's days, and compares them.

import ../sash { LegResult, run_race }
import ./days { Trial }
import ./refusal { Refusal, check_lineup_count }

// How a lineup did on one day, by the true standings.
pub data Day {
  time_ms: Int,
  place: Int,
  // For each leg, whether its runner was sent off before the sash arrived. The first never is.
  was_sent_off: List<Bool>,
  has_own_sash: Bool,
}

// How a lineup did over all the days.
pub data Report {
  // Where the lineup stands in the caller's list.
  index: Size,
  // A squad position for each leg.
  lineup: List<Size>,
  days: List<Day>,
  // To the nearest millisecond, with halves rounded up.
  mean_time_ms: Int,
  // There are as many places as teams, and first place is at index 0.
  days_in_place: List<Int>,
  // The days on which it met or bettered the target place.
  days_on_target: Int,
  // For each leg, the days on which it was sent off early at the exchange where that leg begins.
  // The first leg begins at the gun, so it has none.
  days_sent_off: List<Int>,
  // The days on which it kept its own sash throughout.
  days_with_own_sash: Int,
  // These compare its time with the top lineup's on the same day. Equal times count in neither.
  days_faster_than_top: Int,
  days_slower_than_top: Int,
}

// Races each lineup separately on each day, and returns a report for each, with the best first.
// They're ranked by most days on target, then by least total time, and then in the order given.
// There can be 1 to 100 lineups, each with a squad position for each leg.
export fn run_trial(trial: Trial, lineups: [List<Size>]) -> List<Report> fails Refusal
    uses nothing {
  trial.check()
  check_lineup_count(lineups.size)
  for index, lineup in lineups { trial.check_lineup(lineup, index) }

  var records = List.filled_by(lineups.size, index => Record {
    index,
    lineup: lineups[index],
    days: List.filled_by(trial.days, day => race_once(trial, lineups[index], day)),
  })

  records.sort_by(record => (-record.days_on_target(trial), record.total_ms()))
  records.map(record => record.report(trial, records[0]))
}

fn race_once(trial: Trial, lineup: [Size], day: Int) -> Day {
  race = trial.race_on(day, lineup)
  day_of(run_race(race.legs, race.teams) catch _ { panic("the trial has been checked") })
}

// The coach's team is entered first.
fn day_of(results: [LegResult]) -> Day {
  standings = results[results.size - 1].standings
  own = standings.first_where(standing => standing.team == 0) else panic("every team is ranked")
  Day {
    time_ms: own.time_ms,
    place: own.place,
    was_sent_off: results.map(leg => leg.exchanges.first()?.is_sash_passed == false),
    has_own_sash: own.has_own_sash,
  }
}

// A lineup's days, before it's compared with the others.
data Record { index: Size, lineup: List<Size>, days: List<Day> }

fn Record.total_ms(self) -> Int { @days.sum(day => day.time_ms) }

fn Record.days_on_target(self, trial: Trial) -> Int {
  @days.count(day => day.place <= trial.target_place)
}

fn Record.report(self, trial: Trial, top: Record) -> Report {
  gaps_ms = List.filled_by(@days.size, day => @days[day].time_ms - top.days[day].time_ms)
  Report {
    index: @index,
    lineup: @lineup,
    days: @days,
    mean_time_ms: (@total_ms() + @days.size / 2).floor_div(@days.size),
    days_in_place: List.filled_by(
      trial.rivals.size + 1,
      at => @days.count(day => day.place == at + 1),
    ),
    days_on_target: @days_on_target(trial),
    days_sent_off: List.filled_by(
      trial.legs.size,
      leg => @days.count(day => day.was_sent_off[leg]),
    ),
    days_with_own_sash: @days.count(day => day.has_own_sash),
    days_faster_than_top: gaps_ms.count(gap_ms => gap_ms < 0),
    days_slower_than_top: gaps_ms.count(gap_ms => gap_ms > 0),
  }
}
