// What a stride costs a runner. It may cover several stretches, and each is paid for at its own
// price, since otherwise a runner who fell in step with short hills could miss every climb.

import ./course { Ahead, Road, Stretch, total_m, um_per_m }
import ./effort { Effort, Ground, Speed, flat_cost, top_speed }
import ./rules { cost_of_covering, effort_of }
import ./runner { Runner }
import ./stride { Motion, StrideTime }

// A stride whose speed is still to be chosen. The faster it is, the more of the road it covers.
pub data Path { runner: Runner, ahead: Ahead, duration_ms: StrideTime }

// The path begins where the motion does, and lasts as long.
pub fn Path.new(runner: Runner, road: Road, motion: Motion) -> Path {
  from road
  claim result.runner == runner and result.duration_ms == motion.duration_ms
  claim every speed: Speed {
    every is_sheltered: Bool {
      result.effort(speed, is_sheltered)
        == effort_of(Motion { ..motion, speed }, is_sheltered, runner, road.stretches)
    }
  } by {
    road_behind_is_free(
      speed * motion.duration_ms,
      result.ahead.into_um,
      road.stretches,
      road.stretches.size - result.ahead.stretches.size,
      runner,
      speed,
      is_sheltered,
    )
  }

  Path { runner, ahead: road.ahead_of(motion.from_um), duration_ms: motion.duration_ms }
}

pub spec fn Path.effort(self, speed: Speed, is_sheltered: Bool) -> Int {
  motion = Motion { start_ms: 0, duration_ms: @duration_ms, from_um: @ahead.into_um, speed }
  effort_of(motion, is_sheltered, @runner, @ahead.stretches)
}

// The last stretch goes on past the line.
pub fn Path.effort_at(self, speed: Speed, is_sheltered: Bool) -> Effort {
  claim never panics
  claim result == @effort(speed, is_sheltered)
  claim speed * 6 / 10 <= result <= speed * 8
  claim result <= @effort(speed, false) by {
    shelter_never_costs_more(speed * @duration_ms, @ahead.into_um, @ahead.stretches, @runner, speed)
  }

  stretches = @ahead.stretches
  var cost = 0, left_um = speed * @duration_ms, into_um = @ahead.into_um
  spec whole_cost = cost_of_covering(left_um, into_um, stretches, @runner, speed, is_sheltered)
  for at, stretch in stretches {
    invariant at < stretches.size and 0 <= into_um < stretches[at].length_m * um_per_m
    invariant 0 < left_um <= speed * @duration_ms and cost >= 0
    invariant whole_cost
      == cost + cost_of_covering(left_um, into_um, stretches[at..], @runner, speed, is_sheltered)

    is_last = at == stretches.size - 1
    here_um = if is_last { left_um } else { min(left_um, stretch.length_m * um_per_m - into_um) }
    cost += here_um * Ground(@runner, stretch).cost_at(speed, is_sheltered)
    left_um -= here_um
    if left_um == 0 { break }

    into_um = 0
  }

  cost / (@duration_ms * flat_cost)
}

// Returns the fastest speed that the effort pays for, out of shelter.
pub fn Path.speed_for(self, effort: Effort) -> Speed {
  claim terminates
  claim never panics
  claim result == 1 or @effort_at(result, false) <= effort
  claim result == top_speed or @effort_at(result + 1, false) > effort

  var affordable = 1, too_fast = top_speed + 1
  while too_fast - affordable > 1 {
    middle = (affordable + too_fast) / 2
    if @effort_at(middle, false) <= effort { affordable = middle } else { too_fast = middle }
  }

  affordable
}

proof fn road_behind_is_free(
  distance_um: Int,
  into_um: Int,
  stretches: [Stretch],
  passed: Int,
  runner: Runner,
  speed: Speed,
  is_sheltered: Bool,
) {
  require 0 <= passed < stretches.size and distance_um > 0 and into_um >= 0

  spec from_um = total_m(stretches[..passed]) * 1_000_000 + into_um
  claim cost_of_covering(distance_um, from_um, stretches, runner, speed, is_sheltered)
    == cost_of_covering(distance_um, into_um, stretches[passed..], runner, speed, is_sheltered)

  if passed > 0 {
    road_behind_is_free(
      distance_um,
      into_um,
      stretches[1..],
      passed - 1,
      runner,
      speed,
      is_sheltered,
    )
  }
}

proof fn shelter_never_costs_more(
  distance_um: Int,
  from_um: Int,
  stretches: [Stretch],
  runner: Runner,
  speed: Speed,
) {
  require distance_um >= 0
  claim cost_of_covering(distance_um, from_um, stretches, runner, speed, true)
    <= cost_of_covering(distance_um, from_um, stretches, runner, speed, false)

  if stretches.size > 1 and from_um + distance_um > stretches[0].length_m * 1_000_000 {
    length_um = stretches[0].length_m * 1_000_000
    here_um = max(length_um - from_um, 0)
    shelter_never_costs_more(
      distance_um - here_um,
      from_um + here_um - length_um,
      stretches[1..],
      runner,
      speed,
    )
  }
}
