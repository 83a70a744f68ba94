// Ranks the teams by their true times. After a cutoff start, that's not the order on the road.

import ./timing { Run }

// A team's race so far.
pub data Tally { time_ms: Int = 0, arrived_ms: Int = 0, has_own_sash: Bool = true }

pub fn Tally.after(self, run: Run, was_cut_off: Bool) -> Tally {
  Tally {
    time_ms: @time_ms + run.time_ms,
    arrived_ms: run.finish_ms,
    has_own_sash: @has_own_sash and not was_cut_off,
  }
}

// Where a team stands at the end of a leg.
pub data Standing {
  team: Size,
  // The sum of its runners' leg times.
  time_ms: Int,
  // Its place by that time, from 1. Equal times share a place.
  place: Int,
  // Its place in the order that the runners reached the end of this leg. A dead heat shares one.
  road_place: Int,
  // False from the team's first cutoff start onward.
  has_own_sash: Bool,
}

// Every team is listed once, in order of time, and is placed behind just those that were faster.
pub spec fn is_ranking(standings: [Standing], team_count: Int) -> Bool {
  standings.size == team_count
    and every standing in standings { standing.team < team_count }
    and every team in 0..team_count {
      any standing in standings { standing.team == team }
    }
    and every at in 1..standings.size { standings[at - 1].time_ms <= standings[at].time_ms }
    and every standing in standings {
      standing.place == 1 + standings.count(other => other.time_ms < standing.time_ms)
    }
}

// Teams with equal times are listed in their order of entry.
pub spec fn has_ties_in_order(standings: [Standing]) -> Bool {
  every at in 1..standings.size {
    standings[at - 1].time_ms != standings[at].time_ms
      or standings[at - 1].team < standings[at].team
  }
}

// Takes a tally for each team, and returns the standings with the best first.
pub fn rank(tallies: [Tally]) -> List<Standing> {
  claim is_ranking(result, tallies.size) and has_ties_in_order(result)
  claim every standing in result {
    own = tallies[standing.team]
    standing.time_ms == own.time_ms
      and standing.has_own_sash == own.has_own_sash
      and standing.road_place == 1 + tallies.count(other => other.arrived_ms < own.arrived_ms)
  }

  var standings = List.filled_by(tallies.size, team => standing_of(team, tallies))
  standings.sort_by(standing => standing.time_ms)
  standings
}

fn standing_of(team: Size, tallies: [Tally]) -> Standing {
  own = tallies[team]
  Standing {
    team,
    time_ms: own.time_ms,
    place: 1 + tallies.count(other => other.time_ms < own.time_ms),
    road_place: 1 + tallies.count(other => other.arrived_ms < own.arrived_ms),
    has_own_sash: own.has_own_sash,
  }
}
