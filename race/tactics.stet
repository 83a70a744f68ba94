// How a runner decides what to do in the next second. Nothing here changes the race: a plan is
// only a wish, and the racer charges for whatever comes of it.

import ./course { Road, um_per_m }
import ./effort { Effort, Speed }
import ./pacing { kick_um }
import ./path { Path }
import ./reserve { Reserve }
import ./rules { may_blow_up }
import ./runner { Runner }
import ./shelter
import ./stride { Motion, Move, Stride }

// What a runner knows of their own race, as a stride begins.
pub data Situation {
  runner: Runner,
  road: read Road,
  path: Path,
  reserve: Reserve,
  clock_ms: Int,
  position_um: Int,
  remaining_um: Int,
  // The last stride's plan is all that a runner remembers.
  last: Plan,
}

// The target is the team of the runner who is being followed or chased.
pub data Plan { move: Move, speed: Speed, target: Size? = none }

// A runner up the road. Their speed is judged on the road that they're covering, or else a leader
// who reached each hill first would seem to have attacked or given up.
data Target {
  team: Size,
  gap_um: Int,
  motion: Motion,
  effort_to_match: Effort,
  effort_to_follow: Effort,
}

// Runners take no notice of anyone further ahead than this.
const sight_um = 100 * um_per_m

// Past this gap, a runner who was dropping back is simply on their own.
const in_touch_um = 20 * um_per_m

// A follower keeps between these gaps, which are well inside the shelter, by easing off or
// speeding up this much.
const least_gap_um = 1 * um_per_m
const most_gap_um = 2 * um_per_m
const nudge = 30

// Speeds are rounded down, so that of an equal runner can take this much less than the budget.
const rounding_error: Effort = 2

// Each move shifts the budget that the next is judged by, so a runner at the edge of a decision
// would reverse it every second, but for these margins. They're thousandths of the steady effort.
const keeping_thousandths = 4
const rejoining_thousandths = 10

// A chaser runs at this share of the target's speed.
const chase_percent = 103

// What a temperament comes to in a race. Decisions go by `Situation.risk`, and never by the
// temperament itself, since not every bold runner takes a high risk.
// - stake_percent: the most of what's left of the reserve that one chase may cost, over the budget.
// - daring: how far over budget they'll go to stay in a pack, in thousandths of the steady effort.
// - hangs_on: whether they'll stay in a pack until they blow up.
table Risk | stake_percent: Int | daring: Int | hangs_on: Bool {
  low      | 10                 | 0           | false
  moderate | 30                 | 8           | false
  high     | 60                 | 25          | true
}

// A runner who doesn't hang on stops overspending when the reserve is down to this share.
const low_reserve_percent = 10

// A runner who has blown up manages only this share of their steady effort.
const spent_percent = 93

// `ahead` has this tick's strides of the runners in front, with the nearest last.
pub fn choose_plan(situation: Situation, ahead: [Stride]) -> Plan {
  claim (result.move is :spent) == situation.reserve.is_spent
  claim if situation.reserve.is_spent {
    result.speed == situation.path.speed_for(situation.reserve.steady * 93 / 100)
  } else {
    (result.move is :kicking) == (situation.remaining_um <= 400_000_000)
  }

  claim if result.move is :chasing {
    any other in ahead {
      gap_um = other.motion.position_at(situation.clock_ms) - situation.position_um
      3_000_000 < gap_um <= 100_000_000
    }
  }

  // But for a nudge of 30 mm/s to keep the gap, a pack's speed is within the runner's limit on
  // their own road.
  claim if result.move is :sheltering {
    any speed: Speed {
      (result.speed - speed).abs() <= 30
        and situation.path.effort_at(speed, true) <= most_for_a_pack(situation)
    }
  }

  // Nor is it more than 0.5% below their steady effort, as they might never get that time back.
  // This allows 1 mm/s more than the nudge, because a follower's speed is rounded down. That can't
  // take it over the limit above, but can take it under this one.
  claim if result.move is :sheltering {
    any speed: Speed {
      (result.speed - speed).abs() <= 31
        and situation.path.effort_at(speed, false) * 1_000 >= situation.reserve.steady * 995
    }
  }

  // A stride that can't be paid for is planned only in a pack, by a runner who may blow up.
  claim if result.move is :sheltering {
    may_blow_up(situation.runner) or situation.can_pay(situation.effort_at(result.speed, ahead))
  } else {
    situation.can_pay(situation.path.effort_at(result.speed, false))
  }

  if situation.reserve.is_spent { return struggle_on(situation.path, situation.reserve) }

  budget = situation.budget()
  own_speed = situation.path.speed_for(budget)
  if situation.is_kicking() { return Plan { move: :kicking, speed: own_speed } }

  target = situation.find_target(ahead, budget)
    else return Plan { move: :own_pace, speed: own_speed }
  if target.gap_um <= shelter.farthest_um {
    return situation.follow(target, ahead) else Plan { move: :dropping_back, speed: own_speed }
  }

  if situation.chase(target) is some(plan) { return plan }

  is_losing_touch = situation.last.move is :sheltering | :dropping_back
    and target.motion.speed > own_speed
    and target.gap_um <= in_touch_um
  Plan { move: if is_losing_touch { :dropping_back } else { :own_pace }, speed: own_speed }
}

spec fn most_for_a_pack(situation: Situation) -> Int {
  match situation.runner.temperament {
    :patient => situation.budget()
    :bold if may_blow_up(situation.runner) => situation.reserve.steady * 115 / 100
    :balanced | :bold => situation.budget() + situation.reserve.steady * 8 / 1_000
  }
}

pub fn struggle_on(path: Path, reserve: Reserve) -> Plan {
  // This needs no reserve, so every runner can reach the line.
  claim path.effort_at(result.speed, false) <= reserve.steady
  claim path.effort_at(result.speed, true) <= reserve.steady

  Plan { move: :spent, speed: path.speed_for(reserve.steady * spent_percent / 100) }
}

// Returns the nearest runner in sight who isn't better passed.
fn Situation.find_target(self, ahead: [Stride], budget: Effort) -> Target? {
  claim if result is some(target) { target.effort_to_match * 1_000 >= @reserve.steady * 995 }
  claim if result is some(target) {
    target.gap_um <= sight_um and any other in ahead { target.gap_um == @gap_um(other) }
  }

  for other in reverse ahead {
    if @gap_um(other) > sight_um { break }

    target = @size_up(other)
    if @is_fast_enough(target, budget) { return target }
  }

  none
}

fn Situation.gap_um(self, other: Stride) -> Int {
  other.motion.position_at(@clock_ms) - @position_um
}

// Works out what the other's speed would cost this runner, in the open and in shelter.
fn Situation.size_up(self, other: Stride) -> Target {
  path = Path(@runner, @road, other.motion)
  Target {
    team: other.team,
    gap_um: @gap_um(other),
    motion: other.motion,
    effort_to_match: path.effort_at(other.motion.speed, false),
    effort_to_follow: path.effort_at(other.motion.speed, true),
  }
}

fn Situation.is_fast_enough(self, target: Target, budget: Effort) -> Bool {
  shortfall = budget - target.effort_to_match - @made_up_by_shelter(target, budget)
  shortfall <= rounding_error or shortfall <= @keeping_margin(target)
}

// Shelter makes up for some slowness: a third of what it saves, since a reserve takes back only
// part of a saving.
fn Situation.made_up_by_shelter(self, target: Target, budget: Effort) -> Int {
  // Lost ground can only be won back with reserve that goes unspent now, and that there's room to
  // spend later. What's saved below the steady effort doesn't count, as a full reserve loses it.
  most = min(budget - @reserve.steady, @top_effort() - budget)
  saving: Effort = target.effort_to_match - target.effort_to_follow
  min(saving / 3, most)
}

// Returns how far short of the budget a target may fall, for being the one whom the runner is
// already following or chasing.
fn Situation.keeping_margin(self, target: Target) -> Effort {
  if target.team == @last.target { @thousandths(keeping_thousandths) } else { 0 }
}

// Returns what a runner who is dropping back needs to spare, to follow or chase a target. They need
// nothing for one whom they'd gain on anyway.
fn Situation.rejoining_margin(self, target: Target) -> Effort {
  is_rejoining = @last.move is :dropping_back and target.effort_to_match >= @budget()
  if is_rejoining { @thousandths(rejoining_thousandths) } else { 0 }
}

// Returns a plan to sit behind the target, or none if that costs too much.
fn Situation.follow(self, target: Target, ahead: [Stride]) -> Plan? {
  // A follower slows for a hill on reaching it, and not when the target does.
  matched = @path.speed_for(target.effort_to_match)
  if @path.effort_at(matched, true) + @rejoining_margin(target) > @limit_in_pack() { return none }

  gap_um = target.gap_um
  change = if gap_um < least_gap_um { -nudge } else if gap_um > most_gap_um { nudge } else { 0 }
  speed = try Speed.of(matched + change)

  would_blow_up = not @can_pay(@effort_at(speed, ahead))
  if would_blow_up and not @risk().hangs_on { return none }

  Plan { move: :sheltering, speed, target: target.team }
}

// Returns the hardest effort that the runner will make to stay in a pack.
fn Situation.limit_in_pack(self) -> Effort {
  is_low = @reserve.left_um * 100 <= @reserve.capacity_um * low_reserve_percent
  if is_low and not @risk().hangs_on { return @budget() }

  // Once in a pack, one who hangs on takes no account of what they've already spent.
  is_stubborn = @risk().hangs_on and @last.move is :sheltering
  budget = if is_stubborn { @budget_for(@reserve.capacity_um, @remaining_um) } else { @budget() }
  min(budget + @thousandths(@risk().daring), @top_effort())
}

// Returns a plan to bridge to the target, or none if that isn't needed or wouldn't pay.
fn Situation.chase(self, target: Target) -> Plan? {
  speed = try Speed.of((target.motion.speed * chase_percent).ceil_div(100))
  work = Path(@runner, @road, target.motion).effort_at(speed, false)
  if work <= @budget() or work > @top_effort() or not @can_pay(work) { return none }

  time_ms = (target.gap_um - shelter.farthest_um).ceil_div(speed - target.motion.speed)
  stake_um = (work - @budget()) * time_ms
  if stake_um * 100 > @reserve.left_um * @risk().stake_percent { return none }

  // There has to be road left to shelter on, and enough reserve left to stay there.
  remaining_um = @remaining_um - speed * time_ms
  reserve_um = @reserve.left_um - (work - @reserve.steady) * time_ms
  if remaining_um <= kick_um or reserve_um < 0 { return none }

  effort_to_stay = target.effort_to_follow + @rejoining_margin(target)
  if effort_to_stay > @budget_for(reserve_um, remaining_um) { return none }

  Plan { move: :chasing, speed: @path.speed_for(work), target: target.team }
}

// Returns the next stride's motion, if it's run at this speed.
pub fn Situation.motion_at(self, speed: Speed) -> Motion {
  Motion { start_ms: @clock_ms, duration_ms: @path.duration_ms, from_um: @position_um, speed }
}

// Returns what the next stride would cost at this speed, in whatever shelter it would have.
pub fn Situation.effort_at(self, speed: Speed, ahead: [Stride]) -> Effort {
  sheltered_by = shelter.find_shelter(@motion_at(speed), ahead)
  @path.effort_at(speed, sheltered_by is not none)
}

fn Situation.risk(self) -> Risk {
  match @runner.temperament {
    :patient => :low
    :balanced => :moderate
    // A runner who was given no reserve has nothing to overreach with.
    :bold => if @runner.reserve_m == 0 { :moderate } else { :high }
  }
}

fn Situation.can_pay(self, work: Effort) -> Bool { @reserve.can_pay(work, @path.duration_ms) }

fn Situation.is_kicking(self) -> Bool { @remaining_um <= kick_um }

fn Situation.thousandths(self, count: Int) -> Effort { @reserve.steady * count / 1_000 }

fn Situation.top_effort(self) -> Effort { pacing.top_effort(@reserve.steady) }

fn Situation.budget(self) -> Effort { @budget_for(@reserve.left_um, @remaining_um) }

fn Situation.budget_for(self, reserve_um: Int, remaining_um: Int) -> Effort {
  pacing.budget(@reserve.steady, @last.speed, reserve_um, remaining_um)
}
