// Ranks the teams by their true times. After a cutoff start, that's not the order on the road.

import ./timing { Run }

// A team's race so far.
pub data Tally { time_ms: Int = 0, arrived_ms: Int = 0, has_own_sash: Bool = true }

pub fn Tally.after(self, run: Run, was_cut_off: Bool) -> Tally {
  Tally {
    time_ms: @time_ms + run.time_ms,
    arrived_ms: run.finish_ms,
    has_own_sash: @has_own_sash and not was_cut_off,
  }
}

// Where a team stands at the end of a leg.
pub data Standing {
  team: Size,
  // The sum of its runners' leg times.
  time_ms: Int,
  // Its place by that time, from 1. Equal times share a place.
  place: Int,
  // Its place in the order that the runners reached the end of this leg. A dead heat shares one.
  road_place: Int,
  // False from the team's first cutoff start onward.
  has_own_sash: Bool,
}

// Takes a tally for each team, and returns the standings with the best first.
pub fn rank(tallies: [Tally]) -> List<Standing> {
  var standings = List.filled_by(tallies.size, team => standing_of(team, tallies))
  standings.sort_by(standing => standing.time_ms)
  standings
}

fn standing_of(team: Size, tallies: [Tally]) -> Standing {
  own = tallies[team]
  Standing {
    team,
    time_ms: own.time_ms,
    place: 1 + tallies.count(other => other.time_ms < own.time_ms),
    road_place: 1 + tallies.count(other => other.arrived_ms < own.arrived_ms),
    has_own_sash: own.has_own_sash,
  }
}
