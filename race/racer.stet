// One runner's progress along a leg.

import ./course { Road }
import ./effort
import ./path { Path }
import ./reserve { Reserve }
import ./rules { Progress, effort_of, is_fair_stride, is_struggling, may_blow_up, progress_after }
import ./runner { Runner }
import ./shelter { find_shelter, is_close_ahead }
import ./stride { Motion, Stride, StrideTime }
import ./tactics { Plan, Situation }

pub type Racer {
  pub readonly team: Size,
  pub readonly runner: Runner,
  // The time at which the runner is at position_um. For one who is still waiting, it's their start.
  pub readonly clock_ms: Int,
  pub readonly position_um: Int,
  pub readonly reserve: Reserve,
  last: Plan,
}
  claim @reserve.steady == effort.steady_effort(@runner)
  claim @reserve.capacity_um == @runner.reserve_m * 1_000_000
  claim if @reserve.is_spent { may_blow_up(@runner) }

pub spec fn Racer.progress(self) -> Progress {
  Progress {
    clock_ms: @clock_ms,
    position_um: @position_um,
    reserve_um: @reserve.left_um,
    has_blown_up: @reserve.is_spent,
  }
}

pub fn Racer.new(team: Size, runner: Runner, start_ms: Int) -> Racer {
  Racer {
    team,
    runner,
    clock_ms: start_ms,
    position_um: 0,
    reserve: Reserve(runner),
    last: Plan { move: :own_pace, speed: effort.steady_speed(runner) },
  }
}

pub fn Racer.has_finished(self, road: Road) -> Bool { @position_um >= road.length_um() }

// Any shelter comes from one of the others, who is close ahead.
pub spec fn is_sheltered_fairly(own: Stride, others: [Stride]) -> Bool {
  if own.sheltered_by is some(team) {
    any other in others {
      other.team == team and is_close_ahead(other.motion, own.motion)
    }
  }
}

// Runs one stride.
// `ahead` has this tick's strides of the runners in front, with the nearest last.
pub fn Racer.run(edit self, road: Road, ahead: [Stride], duration_ms: StrideTime) -> Stride {
  proved require @position_um < road.length_m * 1_000_000
  claim result.team == @team == old @team
  claim result.motion.duration_ms == duration_ms and @runner == old @runner
  claim is_fair_stride(result, (old self).progress(), @runner, road.stretches)
  claim @progress() == progress_after(result)
  claim is_sheltered_fairly(result, ahead)

  situation = @situation(road, duration_ms)
  path = situation.path
  var plan = tactics.choose_plan(situation, ahead)
  if not @reserve.can_pay(situation.effort_at(plan.speed, ahead), duration_ms) {
    @reserve.blow_up()
    plan = tactics.struggle_on(path, @reserve)
  }

  motion = situation.motion_at(plan.speed)
  sheltered_by = find_shelter(motion, ahead)
  prove path.effort(motion.speed, sheltered_by is not none)
    == effort_of(motion, sheltered_by is not none, @runner, road.stretches)
  prove if plan.move is :spent { is_struggling(motion, @runner, road.stretches) } by {
    // No runner's steady effort comes near the top speed.
    prove @reserve.steady < 10_000
  }

  @reserve.pay(path.effort_at(motion.speed, sheltered_by is not none), duration_ms)
  @clock_ms += duration_ms
  @position_um = motion.to_um()
  @last = plan
  Stride { team: @team, motion, move: plan.move, sheltered_by, reserve_um: @reserve.left_um }
}

fn Racer.situation(self, road: Road, duration_ms: StrideTime) -> Situation {
  from road

  motion = Motion { start_ms: @clock_ms, duration_ms, from_um: @position_um, speed: @last.speed }
  Situation {
    runner: @runner,
    road,
    path: Path(@runner, road, motion),
    reserve: @reserve,
    clock_ms: @clock_ms,
    position_um: @position_um,
    remaining_um: road.length_um() - @position_um,
    last: @last,
  }
}
