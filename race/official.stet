// Gives times in whole seconds, as an ekiden publishes them.

// A team's official times at the end of a leg. Each is less than a second from the exact time.
pub data OfficialTimes {
  // What this leg added to the team's official time, so that the legs always add up to that. It's
  // the runner's time rounded up, or rounded down where the sum would otherwise be too large.
  leg_time_s: Int,
  // The team's time so far, with any fraction of a second rounded up.
  team_time_s: Int,
}

// Takes the exact times of a runner's leg, and of their team at the end of it.
pub fn OfficialTimes.new(leg_time_ms: Int, team_time_ms: Int) -> OfficialTimes {
  team_time_s = rounded_up_s(team_time_ms)
  OfficialTimes { leg_time_s: team_time_s - rounded_up_s(team_time_ms - leg_time_ms), team_time_s }
}

fn rounded_up_s(time_ms: Int) -> Int { time_ms.ceil_div(1_000) }
