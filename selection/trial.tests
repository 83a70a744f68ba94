import ../race/entries { Leg, Team }
import ../race/runner { Runner }
import ../race/samples { flat, runners_at, team_at }
import ./cases { initials, steady_trial, varied_trial }
import ./days { replay }

const ac: List<Size> = [0, 2]
const bc: List<Size> = [1, 2]
const ca: List<Size> = [2, 0]

test "lineups are ranked, and their days counted, by the true standings" {
  reports = run_trial(steady_trial(), [bc, ca, ac])
  expect reports.map(report => initials(report.lineup)) == ["AC", "CA", "BC"]

  winning = Day { time_ms: 520_000, place: 1, was_sent_off: [false, false], has_own_sash: true }
  expect reports[0] == Report {
    index: 2,
    lineup: ac,
    days: List.filled(3, winning),
    mean_time_ms: 520_000,
    days_in_place: [3, 0],
    days_on_target: 3,
    days_sent_off: [0, 0],
    days_with_own_sash: 3,
    days_faster_than_top: 0,
    days_slower_than_top: 0,
  }

  // CA ties with the rival, and so shares first place.
  expect reports[1] == Report {
    ..reports[0],
    index: 1,
    lineup: ca,
    days: List.filled(3, Day { ..winning, time_ms: 560_000 }),
    mean_time_ms: 560_000,
    days_slower_than_top: 3,
  }

  // BC crosses the line first, but only because it was sent off early.
  race = replay(steady_trial(), bc, 0)
  expect run_race(race.legs, race.teams)[1].standings[1].road_place == 1

  losing = Day { time_ms: 570_000, place: 2, was_sent_off: [false, true], has_own_sash: false }
  expect reports[2] == Report {
    index: 0,
    lineup: bc,
    days: List.filled(3, losing),
    mean_time_ms: 570_000,
    days_in_place: [0, 3],
    days_on_target: 0,
    days_sent_off: [0, 3],
    days_with_own_sash: 0,
    days_faster_than_top: 0,
    days_slower_than_top: 3,
  }
}

fn days_of(lineup: [Size], reports: [Report]) -> List<Day> {
  (reports.first_where(report => report.lineup == lineup) else panic("it wasn't tried")).days
}

test "a lineup has the same days alone, first or last, and they begin a longer trial" {
  trial = varied_trial()
  alone = days_of(ac, run_trial(trial, [ac]))
  expect days_of(ac, run_trial(trial, [ac, ca, bc])) == alone
  expect days_of(ac, run_trial(trial, [bc, ca, ac])) == alone
  expect days_of(ac, run_trial(Trial { ..trial, days: 200 }, [ac]))[..50] == alone
  expect days_of(ac, run_trial(Trial { ..trial, seed: 8 }, [ac])) != alone
}

// Works out each figure again from the replays, as a coach would.
fn check_against_replays(trial: Trial, lineups: [List<Size>]) {
  reports = run_trial(trial, lineups)
  expect reports.map(report => Int(report.index)).sorted() == List.filled_by(lineups.size, n => n)

  var ranks = List<(Int, Int, Int)>()
  for report in reports {
    var places = List.filled(trial.rivals.size + 1, 0), sent_off = List.filled(trial.legs.size, 0)
    var total_ms = 0, kept = 0, faster = 0, slower = 0
    for day in 0..trial.days {
      race = replay(trial, lineups[report.index], day)
      results = run_race(race.legs, race.teams)
      times_ms = List.filled_by(race.teams.size, team => results.sum(leg => leg.runs[team].time_ms))
      place = 1 + times_ms.count(time_ms => time_ms < times_ms[0])
      expect (report.days[day].time_ms, report.days[day].place) == (times_ms[0], place)

      var is_kept = true
      for leg in 1..results.size {
        if results[leg].runs[0].start_ms < results[leg - 1].runs[0].finish_ms {
          sent_off[leg] += 1
          is_kept = false
        }
      }

      total_ms += times_ms[0]
      places[place - 1] += 1
      kept += Int(is_kept)
      faster += Int(times_ms[0] < reports[0].days[day].time_ms)
      slower += Int(times_ms[0] > reports[0].days[day].time_ms)
    }

    on_target = places.first_items(trial.target_place).sum()
    expect report.lineup == lineups[report.index] and report.days.size == trial.days
    expect report.mean_time_ms == (F64(total_ms) / F64(trial.days)).round().to_int()
    expect (report.days_in_place, report.days_on_target) == (places, on_target)
    expect (report.days_sent_off, report.days_with_own_sash) == (sent_off, kept)
    expect (report.days_faster_than_top, report.days_slower_than_top) == (faster, slower)
    ranks.push((-on_target, total_ms, report.index))
  }

  expect ranks.is_sorted()
}

test "racing any replay gives what the trial reported" {
  check_against_replays(varied_trial(), [bc, ca, ac])
}

type Few = Int where 1 <= it <= 6
type Handicap = Int where 0 <= it <= 6_000
type Gap = Int where 0 <= it <= 3_000

test "in any close race, with packs and cutoffs, the replays give what the trial reported" (
  seed: u64,
  day_count: Few,
  target_place: Few,
  handicaps: [Handicap; 13],
  gap_ms: Gap,
) {
  runners = handicaps[..].map(handicap => {
    Runner { pace_ms_per_km: 180_000 + handicap, reserve_m: 5, form_spread_ms_per_km: 3_000 }
  })

  later = flat(500, cutoff: :behind_leader_ms(gap_ms))
  trial = Trial {
    legs: [flat(600), later, later],
    squad: runners[9..],
    rivals: List.filled_by(3, rival => Team { lineup: runners[rival * 3..rival * 3 + 3] }),
    days: day_count,
    seed,
    target_place,
    wind_spread_mm_per_s: 3_000,
  }

  check_against_replays(trial, [[0, 1, 2], [3, 2, 1], [0, 1, 2], [2, 0, 3]])
}

test "days on target count for more than a better mean time" {
  // B is a little slower on the whole, but only B has days good enough to beat the rival.
  var squad = runners_at([200, 204])
  squad[1].form_spread_ms_per_km = 15_000
  rivals: List<Team> = [team_at([195])]
  trial = Trial { legs: [flat(100)], squad, rivals, days: 100, seed: 1, target_place: 1 }
  [top, other] = run_trial(trial, [[0], [1]]) else panic("two were tried")
  expect top.index == 1 and top.mean_time_ms > other.mean_time_ms
  expect other.days_faster_than_top > other.days_slower_than_top > 0
}

test "a mean's half rounds up, and the ranking goes by the total and not by the rounded mean" {
  trial = Trial { ..steady_trial(), days: 2 }
  record = Record {
    index: 0,
    lineup: ac,
    days: [10, 11].map(time_ms => {
      Day { time_ms, place: 1, was_sent_off: [false, false], has_own_sash: true }
    }),
  }

  expect record.report(trial, record).mean_time_ms == 11

  // Over a metre, B always takes 200 ms, and A now and then takes one more.
  var squad = runners_at([200, 200])
  squad[0].pace_ms_per_km = 199_700
  squad[0].form_spread_ms_per_km = 500
  [top, other] = run_trial(Trial { ..trial, legs: [flat(1)], squad, rivals: [], days: 100 }, [
    [0],
    [1],
  ]) else panic("two were tried")
  expect top.index == 1 and top.mean_time_ms == other.mean_time_ms
}

test "with no rivals, every lineup is first on every one of a thousand days" {
  var trial = Trial { ..steady_trial(), legs: [flat(10), flat(20)], rivals: [], days: 1_000 }
  trial.squad[0].form_spread_ms_per_km = 1
  for report in run_trial(trial, [ac, bc, ca]) {
    expect report.days_in_place == [1_000] and report.days_on_target == 1_000
  }
}
