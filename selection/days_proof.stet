part of days

// What any two replays of a day have in common.

// Any two lineups meet the same winds and rivals on a day, and a runner has the same form in both.
// That holds even if the trials differ in their number of days or their target.
pub proof fn lineups_meet_the_same_days(
  trial: Trial,
  other: Trial,
  ours: [Size],
  theirs: [Size],
  day: Int,
) {
  require other == Trial { ..trial, days: other.days, target_place: other.target_place }
  claim if replay(trial, ours, day) returns a {
    if replay(other, theirs, day) returns b {
      a.legs == b.legs and a.teams[1..] == b.teams[1..] and every i, runner in ours {
        every j, same in theirs {
          if runner == same { a.teams[0].lineup[i] == b.teams[0].lineup[j] }
        }
      }
    }
  }
}

// Whatever else two trials differ in, such as their numbers of legs and rivals, a draw is the same
// in both if it has the same seed, day, spread and owner.
pub proof fn draws_depend_on_nothing_else(
  one: Trial,
  other: Trial,
  ours: [Size],
  theirs: [Size],
  day: Int,
  rival: Size,
  leg: Size,
) {
  require one.seed == other.seed and leg < one.legs.size
  claim if replay(one, ours, day) returns a {
    if replay(other, theirs, day) returns b {
      (if leg < other.legs.size and one.wind_spread_mm_per_s == other.wind_spread_mm_per_s {
        wind_change(a.legs[leg], one.legs[leg]) == wind_change(b.legs[leg], other.legs[leg])
      })
        and (every their_leg, position in theirs {
          if position == ours[leg] {
            has_same_change(
              a.teams[0].lineup[leg],
              one.squad[position],
              b.teams[0].lineup[their_leg],
              other.squad[position],
            )
          }
        })
        and (if leg < other.legs.size and rival < min(one.rivals.size, other.rivals.size) {
          has_same_change(
            a.teams[1 + rival].lineup[leg],
            one.rivals[rival].lineup[leg],
            b.teams[1 + rival].lineup[leg],
            other.rivals[rival].lineup[leg],
          )
        })
    }
  }
}

spec fn wind_change(leg: Leg, usual: Leg) -> Int {
  (leg.stretches.first()?.headwind_mm_per_s else 0)
    - (usual.stretches.first()?.headwind_mm_per_s else 0)
}

spec fn has_same_change(a: Runner, usual_a: Runner, b: Runner, usual_b: Runner) -> Bool {
  if usual_a.form_spread_ms_per_km == usual_b.form_spread_ms_per_km {
    a.pace_ms_per_km - usual_a.pace_ms_per_km == b.pace_ms_per_km - usual_b.pace_ms_per_km
  }
}
