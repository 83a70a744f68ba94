// The race advances a second at a time. A stride is what one runner does in one of those seconds.

import ./effort { Speed }

pub const tick_ms = 1_000

// A stride is shorter than a tick only if the runner started partway through it.
pub type StrideTime = Int where 1 <= it <= tick_ms

// What a runner is doing.
pub type Move =
  // Running to their own plan, alone or at the front of a pack.
  | own_pace
  // Matching the pace of a runner just ahead, to stay out of the wind.
  | sheltering
  // Surging to catch a runner or a pack up the road.
  | chasing
  // Letting a pack go, because its pace costs too much.
  | dropping_back
  // Blown up: the reserve is gone, and the runner struggles on to the line.
  | spent
  // Spending all that's left on the run-in to the line.
  | kicking

// Running at one speed, from a time on the race clock and a position on the leg.
pub data Motion { start_ms: Int, duration_ms: StrideTime, from_um: Int, speed: Speed }

pub fn Motion.to_um(self) -> Int { @from_um + @speed * @duration_ms }

pub fn Motion.position_at(self, time_ms: Int) -> Int { @from_um + @speed * (time_ms - @start_ms) }

// Returns the first whole millisecond at which the runner is at or past the mark.
pub fn Motion.time_at(self, mark_um: Int) -> Int {
  claim @speed * (result - @start_ms - 1) < mark_um - @from_um <= @speed * (result - @start_ms)

  @start_ms + (mark_um - @from_um).ceil_div(@speed)
}

pub data Stride {
  team: Size,
  motion: Motion,
  move: Move,
  // The team of the runner who kept the wind off this one.
  sheltered_by: Size?,
  // What's left of the reserve after the stride.
  reserve_um: Int,
}
