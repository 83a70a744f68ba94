import ../race/samples { flat, runner_at, team_at }
import ./cases { steady_trial, trio, two_legs, varied_trial }

fn paces(team: Team) -> List<Int> { team.lineup.map(runner => Int(runner.pace_ms_per_km)) }

fn winds(legs: [Leg]) -> List<Int> { legs.map(leg => Int(leg.stretches[0].headwind_mm_per_s)) }

test "with no spreads, a replay has the course as it was given, and the lineup entered first" {
  trial = steady_trial()
  expect replay(trial, [2, 0], 1)
    == Race { legs: two_legs(), teams: [team_at([160, 200])] + trial.rivals }
  expect paces(replay(trial, [1, 2], 1).teams[0]) == [250_000, 160_000]
}

test "a runner has the same form on any leg of any lineup, and the rival and the winds are the same" {
  trial = varied_trial()
  for day in 0..50 {
    (ac, ca, bc) =
      (replay(trial, [0, 2], day), replay(trial, [2, 0], day), replay(trial, [1, 2], day))
    pace = paces(ac.teams[0])[1]
    expect pace == paces(ca.teams[0])[0] == paces(bc.teams[0])[1] and 155_000 <= pace <= 165_000
    expect ac.teams[1] == ca.teams[1] == bc.teams[1] and ac.legs == ca.legs == bc.legs
  }
}

test "more days or a longer squad leave a day as it was, and another seed doesn't" {
  trial = varied_trial()
  for day in 0..50 {
    race = replay(trial, [0, 2], day)
    expect replay(Trial { ..trial, days: 200, squad: trial.squad + trio() }, [0, 2], day) == race
    expect every other in 0..50 { replay(Trial { ..trial, seed: 8 }, [0, 2], other) != race }
  }
}

// Everyone is alike, and every leg is a kilometre.
fn even_trial(legs: Size, rivals: Size, squad: Size) -> Trial {
  runner = Runner { ..runner_at(180, 250), form_spread_ms_per_km: 5_000 }
  Trial {
    legs: List.filled(legs, flat(1_000)),
    squad: List.filled(squad, runner),
    rivals: List.filled(rivals, Team { lineup: List.filled(legs, runner) }),
    days: 1_000,
    seed: 7,
    target_place: 1,
    wind_spread_mm_per_s: 5_000,
  }
}

test "a third leg leaves everyone's form on the first two as it was" {
  two = replay(even_trial(legs: 2, rivals: 2, squad: 3), [0, 1], 0)
  three = replay(even_trial(legs: 3, rivals: 2, squad: 3), [0, 1, 2], 0)
  expect paces(two.teams[0]) == [182_006, 177_830]
  expect three.teams.map(team => paces(team)[..2].map(pace => pace)) == two.teams.map(paces)
}

// Returns the changes to a day's winds, and then to each team's paces, all by leg. The squad run in
// their own order.
fn changes_on(trial: Trial, day: Int) -> List<List<Int>> {
  legs = trial.legs.size
  race = replay(trial, List<Size>.filled_by(legs, leg => leg), day)
  now = [winds(race.legs)] + race.teams.map(paces)
  usual = [winds(trial.legs), paces(Team { lineup: trial.squad })] + trial.rivals.map(paces)
  List.filled_by(now.size, row => List.filled_by(legs, leg => now[row][leg] - usual[row][leg]))
}

type AnyLegCount = Int where 1 <= it <= 20
type AnyRivalCount = Int where 0 <= it <= 25
type AnyDay = Int where 0 <= it < 1_000

test "any trial's draws are the first of those that it would have with more legs and rivals" (
  legs: AnyLegCount,
  rivals: AnyRivalCount,
  seed: u64,
  day: AnyDay,
) {
  small = changes_on(Trial { ..even_trial(legs, rivals, squad: legs), seed }, day)
  large = changes_on(Trial { ..even_trial(legs: 20, rivals: 25, squad: 20), seed }, day)
  for at, changes in small { expect changes == large[at][..legs] }
}

test "no run of ten days' changes comes twice, in the same draw or in another" {
  trial = even_trial(legs: each(3, 20), rivals: 2, squad: 20)
  days = List.filled_by(1_000, day => changes_on(trial, day).flat_map(changes => changes))

  var seen = Set<List<Int>>()
  for at in 0..days[0].size {
    for first in 0..=990 {
      seen.add(days[first..first + 10].map(changes => changes[at]))
    }
  }

  expect seen.size == 4 * trial.legs.size * 991
}

// A coach may have kept a seed, so these mustn't change.
test "the winds and the squad's form are the ones on record" {
  expect changes_on(even_trial(legs: 3, rivals: 0, squad: 3), 999)
    == [[-1_735, 1_677, 2_399], [4_122, -1_941, -1_315]]
}

test "the rivals' form is the one on record, on the first day and the last" {
  trial = even_trial(legs: 3, rivals: 2, squad: 3)
  expect replay(trial, [0, 1, 2], 0).teams[1..].map(paces)
    == [[175_128, 181_027, 178_473], [183_872, 178_243, 182_947]]
  expect replay(trial, [0, 1, 2], 999).teams[1..].map(paces)
    == [[179_290, 181_660, 182_409], [182_923, 178_899, 181_002]]
}

test "a leg's wind changes by the same amount on all of its stretches, and nothing else changes" {
  var trial = varied_trial()
  trial.legs[1].stretches.push(Stretch { length_m: 70, grade_m_per_km: 9, headwind_mm_per_s: -500 })
  leg = replay(trial, [0, 2], each(0..5)).legs[1]
  wind = leg.stretches[0].headwind_mm_per_s
  expect wind != 0 and leg.cutoff == trial.legs[1].cutoff
  expect leg.stretches == [
    Stretch { length_m: 2_000, headwind_mm_per_s: wind },
    Stretch { length_m: 70, grade_m_per_km: 9, headwind_mm_per_s: wind - 500 },
  ]
}

test "draws are even, and independent of one another and of the day before" {
  pair = List.filled(2, Runner { ..runner_at(200), form_spread_ms_per_km: 1 })
  rivals = List.filled(2, Team { lineup: pair })
  trial = Trial { ..steady_trial(), squad: pair, rivals, days: 1_000, wind_spread_mm_per_s: 1 }

  // A day has eight draws: two winds, and two runners from each of three teams.
  days = List.filled_by(1_000, day => changes_on(trial, day).flat_map(changes => changes))
  expect days.all(draws => draws.all(change => -1 <= change <= 1))

  // The limits are four standard deviations either way.
  with_next = List.filled_by(999, day => days[day] + days[day + 1])
  for i in 0..8 {
    for a in -1..=1 {
      expect 273 <= days.count(draws => draws[i] == a) <= 393
      for j in i + 1..16 {
        for b in -1..=1 {
          expect 71 <= with_next.count(draws => draws[i] == a and draws[j] == b) <= 151
        }
      }
    }
  }
}
