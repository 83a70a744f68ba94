// The course and the squad that most of the tests use. The road is flat and still, and nobody has a
// reserve, so each kilometre takes just the seconds that are given.

import ../race/entries { Leg }
import ../race/runner { Runner }
import ../race/samples { flat, runners_at, team_at }
import ./days { Trial }

// A leg of 1 km and then one of 2 km, with a cutoff a minute behind the leader.
pub fn two_legs() -> List<Leg> {
  [flat(1_000), flat(2_000, cutoff: :behind_leader_ms(60_000))]
}

// They're called A, B and C.
pub fn trio() -> List<Runner> { runners_at([200, 250, 160]) }

// "AC" has A on the first leg and C on the second.
pub fn initials(lineup: [Size]) -> Text { lineup.map(runner => "{Char(u8(65 + runner))}").join("") }

// The trio go for first place over three days, against one rival.
pub fn steady_trial() -> Trial {
  rival = team_at([160, 200])
  Trial { legs: two_legs(), squad: trio(), rivals: [rival], days: 3, seed: 7, target_place: 1 }
}

// The same over fifty days, with spreads.
pub fn varied_trial() -> Trial {
  var trial = Trial { ..steady_trial(), days: 50, wind_spread_mm_per_s: 2_000 }
  for edit runner in trial.squad { runner.form_spread_ms_per_km = 5_000 }
  for edit runner in trial.rivals[0].lineup { runner.form_spread_ms_per_km = 5_000 }
  trial
}
