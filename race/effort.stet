// What a speed costs a runner, given the hill, the wind and any shelter.

import ./course { Stretch }
import ./runner { Runner }

// Millimetres a second. No effort that a runner can make comes near either end.
pub type Speed = Int where 1 <= it <= top_speed

pub const top_speed = 20_000

// The speed that the same work would give on a flat road with no air, in millimetres a second.
pub type Effort = Int where it >= 0

// Even the slowest runner's steady effort is enough to keep moving on any road, and not even the
// fastest's comes near the top speed.
pub type SteadyEffort = Effort where 800 <= it < 10_000

// Costs are in millionths of what a metre of flat road costs with no air.
pub const flat_cost = 1_000_000

// An ordinary runner pays 4% more for each 1% of climb, and 1.5% less for each 1% of descent.
const climb_cost = 4_000
const descent_saving = 1_500

// Below this grade a runner has to brake, and the saving shrinks again.
const easiest_descent = 150

// This makes the air about 5% of the work at three minutes a kilometre on a still day.
const drag_divisor = 600
const sheltered_drag_percent = 40

// A stretch of road as one runner finds it.
pub data Ground { hill_cost: HillCost, headwind: course.Wind }

pub type Cost = Int where 600_000 <= it <= 8_000_000
pub type HillCost = Int where 600_000 <= it <= 3_400_000

pub fn Ground.new(runner: Runner, stretch: Stretch) -> Ground {
  grade = stretch.grade_m_per_km
  hill_cost = if grade >= 0 {
    flat_cost + climb_cost * grade * 100 / runner.climbing
  } else {
    useful_drop = easiest_descent - (easiest_descent + grade).abs()
    flat_cost - descent_saving * useful_drop * runner.descending / 100
  }

  Ground { hill_cost, headwind: stretch.headwind_mm_per_s }
}

// Returns what a metre costs. A tailwind can cancel the drag, but it doesn't push.
pub fn Ground.cost_at(self, speed: Speed, is_sheltered: Bool) -> Cost {
  airspeed = max(speed + @headwind, 0)
  open_drag = airspeed * airspeed / drag_divisor
  drag = if is_sheltered { open_drag * sheltered_drag_percent / 100 } else { open_drag }
  @hill_cost + drag
}

pub fn Ground.effort_at(self, speed: Speed, is_sheltered: Bool) -> Effort {
  speed * @cost_at(speed, is_sheltered) / flat_cost
}

pub fn steady_speed(runner: Runner) -> Speed {
  (1_000_000_000 + runner.pace_ms_per_km / 2) / runner.pace_ms_per_km
}

// The effort that neither spends the runner's reserve nor restores it.
pub fn steady_effort(runner: Runner) -> SteadyEffort {
  Ground { hill_cost: flat_cost, headwind: 0 }.effort_at(steady_speed(runner), false)
}
