// The rules that every leg obeys. Only claims use these. Their numbers are written out, and not
// shared with the code, so that a slip in the code can't change them too.

import ./account { is_true_account }
import ./course { Stretch, total_m }
import ./effort { Ground, Speed, steady_effort }
import ./runner { Runner }
import ./shelter { is_close_ahead }
import ./stride { Motion, Stride }
import ./timing { Run }

// Each team's track, which is its runner's strides in order.
pub spec data Tracks { of_team: List<List<Stride>> }

// The runs are a true account of a leg that these runners ran on these stretches, within the rules.
pub spec fn is_fair_leg(runs: [Run], runners: [Runner], stretches: [Stretch]) -> Bool {
  any tracks: Tracks { is_borne_out_by(tracks.of_team, runs, runners, stretches) }
}

pub spec fn is_borne_out_by(
  tracks: [List<Stride>],
  runs: [Run],
  runners: [Runner],
  stretches: [Stretch],
) -> Bool {
  tracks.size == runs.size == runners.size
    and has_fair_shelter(tracks)
    and every team, run in runs {
      is_fair_track(tracks[team], run.start_ms, runners[team], stretches)
        and is_true_account(run, tracks[team], total_m(stretches))
    }
}

// A stride has shelter only from another team's runner, who was close ahead for all of it.
pub spec fn has_fair_shelter(tracks: [List<Stride>]) -> Bool {
  every team, track in tracks {
    every taken in track {
      if taken.sheltered_by is some(other) {
        other != team
          and other < tracks.size
          and any front in tracks[other] { is_close_ahead(front.motion, taken.motion) }
      }
    }
  }
}

pub spec fn is_fair_track(
  track: [Stride],
  start_ms: Int,
  runner: Runner,
  stretches: [Stretch],
) -> Bool {
  every at, taken in track {
    is_fair_stride(taken, progress_of(track[..at], start_ms, runner), runner, stretches)
  }
}

// Where a runner has got to, between two strides.
pub spec data Progress { clock_ms: Int, position_um: Int, reserve_um: Int, has_blown_up: Bool }

// A runner sets off from the start of the leg with a full reserve.
pub spec fn progress_of(track: [Stride], start_ms: Int, runner: Runner) -> Progress {
  if track.last() is some(last) { return progress_after(last) }

  reserve_um = runner.reserve_m * 1_000_000
  Progress { clock_ms: start_ms, position_um: 0, reserve_um, has_blown_up: false }
}

pub spec fn progress_after(taken: Stride) -> Progress {
  motion = taken.motion
  Progress {
    clock_ms: motion.start_ms + motion.duration_ms,
    position_um: motion.from_um + motion.speed * motion.duration_ms,
    reserve_um: taken.reserve_um,
    has_blown_up: taken.move is :spent,
  }
}

// The stride goes on from the last one, and is run by this runner on these stretches.
pub spec fn is_fair_stride(
  taken: Stride,
  before: Progress,
  runner: Runner,
  stretches: [Stretch],
) -> Bool {
  remaining_um = total_m(stretches) * 1_000_000 - before.position_um
  taken.motion.start_ms == before.clock_ms
    and taken.motion.from_um == before.position_um
    and remaining_um > 0
    and 0 <= taken.reserve_um <= runner.reserve_m * 1_000_000
    and if taken.move is :spent {
      may_blow_up(runner)
        and taken.reserve_um == 0
        and is_struggling(taken.motion, runner, stretches)
    } else {
      not before.has_blown_up
        and is_paid_for(taken, before.reserve_um, runner, stretches)
        and (taken.move is :kicking) == (remaining_um <= 400_000_000)
    }
}

// Only a bold runner overreaches, and only if they were given a reserve to do it with.
pub spec fn may_blow_up(runner: Runner) -> Bool {
  runner.temperament is :bold and runner.reserve_m > 0
}

// The effort that it takes to run this motion.
pub spec fn effort_of(
  motion: Motion,
  is_sheltered: Bool,
  runner: Runner,
  stretches: [Stretch],
) -> Int {
  distance_um = motion.speed * motion.duration_ms
  cost_of_covering(distance_um, motion.from_um, stretches, runner, motion.speed, is_sheltered)
    / (motion.duration_ms * 1_000_000)
}

// Each micrometre is paid for at the price of the stretch that it's on. The last stretch goes on
// past the line.
pub spec fn cost_of_covering(
  distance_um: Int,
  from_um: Int,
  stretches: [Stretch],
  runner: Runner,
  speed: Speed,
  is_sheltered: Bool,
) -> Int {
  claim if distance_um >= 0 { result <= distance_um * 8_000_000 }
  claim if distance_um >= 0 and stretches.size > 0 { result >= distance_um * 600_000 }

  first = stretches.first() else return 0
  price = Ground(runner, first).cost_at(speed, is_sheltered)
  length_um = first.length_m * 1_000_000
  if stretches.size == 1 or from_um + distance_um <= length_um { return distance_um * price }

  here_um = max(length_um - from_um, 0)
  next_um = from_um + here_um - length_um
  here_um * price
    + cost_of_covering(distance_um - here_um, next_um, stretches[1..], runner, speed, is_sheltered)
}

// Effort above the steady one is paid for in full, at the price of open air unless there was
// shelter. Half of what an easier effort saves comes back, until the reserve is full.
spec fn is_paid_for(taken: Stride, before_um: Int, runner: Runner, stretches: [Stretch]) -> Bool {
  work = effort_of(taken.motion, taken.sheltered_by is not none, runner, stretches)
  cost_um = (work - steady_effort(runner)) * taken.motion.duration_ms
  taken.reserve_um
    == if cost_um >= 0 {
      before_um - cost_um
    } else {
      min(before_um + -cost_um / 2, runner.reserve_m * 1_000_000)
    }
}

// A runner who has blown up goes as fast as 93% of their steady effort pays for.
pub spec fn is_struggling(motion: Motion, runner: Runner, stretches: [Stretch]) -> Bool {
  work = steady_effort(runner) * 93 / 100
  effort_of(motion, false, runner, stretches) <= work
    and motion.speed < 20_000
    and effort_of(Motion { ..motion, speed: motion.speed + 1 }, false, runner, stretches) > work
}

// Whatever the rules above say, a fair leg never shows a coach a run that took no time, a reserve
// that's overdrawn or overfull, shelter from anyone but a rival, or a runner blowing up who is
// careful or had no reserve.
pub proof fn fair_legs_are_believable(runs: [Run], runners: [Runner], stretches: [Stretch]) {
  require is_fair_leg(runs, runners, stretches)
  claim runs.size == runners.size
  claim every team, run in runs { is_believable(run, team, runners[team], runs.size) }

  prove every tracks: Tracks {
    if is_borne_out_by(tracks.of_team, runs, runners, stretches) {
      every team, run in runs { is_believable(run, team, runners[team], runs.size) }
    }
  } by {
    prove every team, run in runs { is_believable(run, team, runners[team], runs.size) } by {
      time_goes_forward(tracks.of_team[team], run.start_ms, runners[team], stretches)
    }
  }
}

spec fn is_believable(run: Run, team: Int, runner: Runner, team_count: Int) -> Bool {
  run.time_ms > 0 and every split in run.splits {
    0 <= split.reserve_mm <= runner.reserve_m * 1_000
      and (if split.sheltered_by is some(other) { other != team and other < team_count })
      and (if split.move is :spent { runner.temperament is :bold and runner.reserve_m > 0 })
  }
}

proof fn time_goes_forward(track: [Stride], start_ms: Int, runner: Runner, stretches: [Stretch]) {
  require is_fair_track(track, start_ms, runner, stretches)
  claim every at in 0..track.size { track[at].motion.start_ms >= start_ms }

  if track.size > 0 {
    time_goes_forward(track[..track.size - 1], start_ms, runner, stretches)
  }
}
