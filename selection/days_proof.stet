part of days

// What any two replays of a day have in common.

// All of a day's race but the coach's own team is the same for any two lineups, even if the trials
// differ in their number of days or their target.
pub proof fn lineups_meet_the_same_days(
  trial: Trial,
  other: Trial,
  ours: [Size],
  theirs: [Size],
  day: Int,
) {
  require other == Trial { ..trial, days: other.days, target_place: other.target_place }
  claim if replay(trial, ours, day) returns a {
    if replay(other, theirs, day) returns b { a.legs == b.legs and a.teams[1..] == b.teams[1..] }
  }
}

// The rest are about two trials that share a seed, and may differ in anything else, such as their
// numbers of legs and rivals. There's one for each kind of draw.

// A leg's wind changes by the same amount in both, if they have the same spread.
pub proof fn a_leg_keeps_its_draw(
  one: Trial,
  other: Trial,
  ours: [Size],
  theirs: [Size],
  day: Int,
  leg: Size,
) {
  require one.seed == other.seed and leg < min(one.legs.size, other.legs.size)
  require one.wind_spread_mm_per_s == other.wind_spread_mm_per_s
  claim if replay(one, ours, day) returns a {
    if replay(other, theirs, day) returns b {
      wind_change(a.legs[leg], one.legs[leg]) == wind_change(b.legs[leg], other.legs[leg])
    }
  }
}

// A squad's runner has the same form in both, whichever leg they run in each.
pub proof fn a_squad_runner_keeps_their_draw(
  one: Trial,
  other: Trial,
  ours: [Size],
  theirs: [Size],
  day: Int,
  our_leg: Size,
  their_leg: Size,
) {
  require one.seed == other.seed and our_leg < ours.size and their_leg < theirs.size
  require ours[our_leg] == theirs[their_leg]
  claim if replay(one, ours, day) returns a {
    if replay(other, theirs, day) returns b {
      has_same_change(
        a.teams[0].lineup[our_leg],
        one.squad[ours[our_leg]],
        b.teams[0].lineup[their_leg],
        other.squad[theirs[their_leg]],
      )
    }
  }
}

// A rival's runner has the same form in both.
pub proof fn a_rival_keeps_their_draw(
  one: Trial,
  other: Trial,
  ours: [Size],
  theirs: [Size],
  day: Int,
  rival: Size,
  leg: Size,
) {
  require one.seed == other.seed and leg < min(one.legs.size, other.legs.size)
  require rival < min(one.rivals.size, other.rivals.size)
  claim if replay(one, ours, day) returns a {
    if replay(other, theirs, day) returns b {
      has_same_change(
        a.teams[1 + rival].lineup[leg],
        one.rivals[rival].lineup[leg],
        b.teams[1 + rival].lineup[leg],
        other.rivals[rival].lineup[leg],
      )
    }
  }
}

spec fn wind_change(leg: Leg, usual: Leg) -> Int {
  (leg.stretches.first()?.headwind_mm_per_s else 0)
    - (usual.stretches.first()?.headwind_mm_per_s else 0)
}

// Two runners with the same spread are off their usual paces by the same amount.
spec fn has_same_change(a: Runner, usual_a: Runner, b: Runner, usual_b: Runner) -> Bool {
  if usual_a.form_spread_ms_per_km == usual_b.form_spread_ms_per_km {
    a.pace_ms_per_km - usual_a.pace_ms_per_km == b.pace_ms_per_km - usual_b.pace_ms_per_km
  }
}
