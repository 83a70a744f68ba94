// Races lineups over a trial's days, and compares them.

import ../race/results { LegResult }
import ../sash { run_race }
import ./checks { check_lineup, check_lineup_count, check_trial }
import ./days { Trial, replay }
import ./refusal { Refusal }
import ./rules { is_lineup, is_trial }

// How a lineup did on one day, by the true standings.
pub data Day {
  time_ms: Int,
  place: Int,
  // For each leg, whether its runner was sent off before the sash arrived. The first never is.
  was_sent_off: List<Bool>,
  has_own_sash: Bool,
}

// How a lineup did over all the days.
pub data Report {
  // Where the lineup stands in the caller's list.
  index: Size,
  // A squad position for each leg.
  lineup: List<Size>,
  days: List<Day>,
  // To the nearest millisecond, with halves rounded up.
  mean_time_ms: Int,
  // There are as many places as teams, and first place is at index 0.
  days_in_place: List<Int>,
  // The days on which it met or bettered the target place.
  days_on_target: Int,
  // For each leg, the days on which it was sent off early at the exchange where that leg begins.
  // The first leg begins at the gun, so it has none.
  days_sent_off: List<Int>,
  // The days on which it kept its own sash throughout.
  days_with_own_sash: Int,
  // These compare its time with the top lineup's on the same day. Equal times count in neither.
  days_faster_than_top: Int,
  days_slower_than_top: Int,
}

// Races each lineup separately on each day, and returns a report for each, with the best first.
// They're ranked by most days on target, then by least total time, and then in the order given.
// There can be 1 to 100 lineups, each with a squad position for each leg.
export fn run_trial(trial: Trial, lineups: [List<Size>]) -> List<Report> fails Refusal
    uses nothing {
  claim terminates
  claim succeeds
    == (is_trial(trial)
      and 1 <= lineups.size <= 100
      and every lineup in lineups { is_lineup(lineup, trial.legs.size, trial.squad.size) })

  claim if succeeds { has_a_report_for_each(result, lineups) }

  // Each day is that of the race that the coach can replay, which knows nothing of other lineups.
  claim if succeeds {
    every report in result {
      report.days.size == trial.days and every day, reported in report.days {
        race = replay(trial, report.lineup, day)
        is_true_day(reported, run_race(race.legs, race.teams))
      }
    }
  }

  claim if succeeds {
    every report in result { has_true_figures(report, trial, result[0].days) }
  }

  claim if succeeds {
    every at in 1..result.size { ranks_above(result[at - 1], result[at]) }
  }

  check_trial(trial)
  check_lineup_count(lineups.size)
  for index, lineup in lineups { check_lineup(trial, lineup, index) }

  var records = List.filled_by(lineups.size, index => Record {
    index,
    lineup: lineups[index],
    days: List.filled_by(trial.days, day => race_once(trial, lineups[index], day)),
  })

  records.sort_by(record => (-record.days_on_target(trial), record.total_ms()))
  records.map(record => record.report(trial, records[0]))
}

spec fn has_a_report_for_each(reports: [Report], lineups: [List<Size>]) -> Bool {
  reports.size == lineups.size
    and every report in reports {
      report.index < lineups.size and report.lineup == lineups[report.index]
    }
    and every index in 0..lineups.size {
      any report in reports { report.index == index }
    }
}

// The time and the place are those of the first team in the final standings, and a runner was sent
// off if they started before their teammate had finished.
spec fn is_true_day(day: Day, results: [LegResult]) -> Bool {
  results.last() is some(last)
    and any own in last.standings {
      own.team == 0 and own.time_ms == day.time_ms and own.place == day.place
    }
    and day.was_sent_off.size == results.size
    and every leg in results { leg.runs.size > 0 }
    and every leg, was_sent_off in day.was_sent_off {
      was_sent_off
        == (leg > 0 and results[leg].runs[0].start_ms < results[leg - 1].runs[0].finish_ms)
    }
    and day.has_own_sash == every was_sent_off in day.was_sent_off { not was_sent_off }
}

spec fn has_true_figures(report: Report, trial: Trial, top_days: [Day]) -> Bool {
  days = report.days
  twice_error_ms = 2 * (report.mean_time_ms * days.size - days.sum(day => day.time_ms))
  -days.size < twice_error_ms <= days.size
    and report.days_in_place.size == 1 + trial.rivals.size
    and every at, count in report.days_in_place { count == days.count(day => day.place == at + 1) }
    and report.days_on_target == days.count(day => day.place <= trial.target_place)
    and report.days_sent_off.size == trial.legs.size
    and every leg, count in report.days_sent_off {
      count == days.count(day => day.was_sent_off.get(leg) == true)
    }
    and report.days_with_own_sash == days.count(day => day.has_own_sash)
    and top_days.size == days.size
    and report.days_faster_than_top
      == range_list(0, days.size).count(day => days[day].time_ms < top_days[day].time_ms)
    and report.days_slower_than_top
      == range_list(0, days.size).count(day => days[day].time_ms > top_days[day].time_ms)
}

spec fn ranks_above(a: Report, b: Report) -> Bool {
  if a.days_on_target != b.days_on_target { return a.days_on_target > b.days_on_target }

  (a_ms, b_ms) = (a.days.sum(day => day.time_ms), b.days.sum(day => day.time_ms))
  if a_ms != b_ms { a_ms < b_ms } else { a.index < b.index }
}

fn race_once(trial: Trial, lineup: [Size], day: Int) -> Day {
  claim {
    race = trial.race_on(day, lineup)
    is_true_day(result, run_race(race.legs, race.teams))
  }

  claim result.was_sent_off.size == trial.legs.size

  race = trial.race_on(day, lineup)
  day_of(run_race(race.legs, race.teams) catch _ { panic("the trial has been checked") })
}

// The coach's team is entered first.
fn day_of(results: [LegResult]) -> Day {
  standings = results[results.size - 1].standings
  own = standings.first_where(standing => standing.team == 0) else panic("every team is ranked")
  Day {
    time_ms: own.time_ms,
    place: own.place,
    was_sent_off: results.map(leg => leg.exchanges.first()?.is_sash_passed == false),
    has_own_sash: own.has_own_sash,
  }
}

// A lineup's days, before it's compared with the others.
data Record { index: Size, lineup: List<Size>, days: List<Day> }

fn Record.total_ms(self) -> Int { @days.sum(day => day.time_ms) }

fn Record.days_on_target(self, trial: Trial) -> Int {
  @days.count(day => day.place <= trial.target_place)
}

fn Record.report(self, trial: Trial, top: Record) -> Report {
  proved require @days.size == top.days.size > 0
  claim result.index == @index and result.lineup == @lineup and result.days == @days
  claim has_true_figures(result, trial, top.days)

  gaps_ms = List.filled_by(@days.size, day => @days[day].time_ms - top.days[day].time_ms)
  Report {
    index: @index,
    lineup: @lineup,
    days: @days,
    mean_time_ms: (@total_ms() + @days.size / 2).floor_div(@days.size),
    days_in_place: List.filled_by(
      trial.rivals.size + 1,
      at => @days.count(day => day.place == at + 1),
    ),
    days_on_target: @days_on_target(trial),
    days_sent_off: List.filled_by(
      trial.legs.size,
      leg => @days.count(day => day.was_sent_off[leg]),
    ),
    days_with_own_sash: @days.count(day => day.has_own_sash),
    days_faster_than_top: gaps_ms.count(gap_ms => gap_ms < 0),
    days_slower_than_top: gaps_ms.count(gap_ms => gap_ms > 0),
  }
}
