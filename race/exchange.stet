// Decides when each runner after the first sets off.

// The upper limit only leaves room to add a gap to the leader's time.
pub type CutoffTime = Int where 0 <= it <= 1 << 60

// When the runners who are still waiting at an exchange are sent off together.
pub type Cutoff =
  // At this time on the race clock, which starts at the first gun.
  | at_ms(CutoffTime)
  // This long after the first runner on the road reaches the exchange.
  | behind_leader_ms(CutoffTime)

// What happened to one team at an exchange. The times are on the race clock.
pub data Exchange {
  // When the incoming runner arrived.
  arrived_ms: Int,
  // When the outgoing runner left.
  left_ms: Int,
  // False if the outgoing runner was sent off at the cutoff, with a spare sash.
  is_sash_passed: Bool,
}

// A runner leaves on receiving the sash or at the cutoff, whichever comes first.
pub spec fn due_to_leave_ms(sash_ms: Int, arrivals_ms: [Int], cutoff: Cutoff?) -> Int {
  match cutoff {
    none => sash_ms
    some(:at_ms(time_ms)) => min(sash_ms, time_ms)
    some(:behind_leader_ms(gap_ms)) => min(sash_ms, (arrivals_ms.min() else sash_ms) + gap_ms)
  }
}

// Takes and returns one item for each team.
pub fn hand_over(arrivals_ms: [Int], cutoff: Cutoff?) -> List<Exchange> {
  require not arrivals_ms.is_empty()
  claim result.size == arrivals_ms.size
  claim every team, exchange in result {
    exchange.arrived_ms == arrivals_ms[team]
      and exchange.left_ms == due_to_leave_ms(arrivals_ms[team], arrivals_ms, cutoff)
      and exchange.is_sash_passed == (exchange.left_ms == exchange.arrived_ms)
  }

  cutoff_ms = cutoff.map(rule => rule.time_ms(arrivals_ms))
  arrivals_ms.map(arrived_ms => Exchange(arrived_ms, cutoff_ms))
}

fn Cutoff.time_ms(self, arrivals_ms: [Int]) -> Int {
  match self {
    :at_ms(time_ms) => time_ms
    :behind_leader_ms(gap_ms) => (arrivals_ms.min() else panic("a race has a team")) + gap_ms
  }
}

fn Exchange.new(arrived_ms: Int, cutoff_ms: Int?) -> Exchange {
  if cutoff_ms is some(left_ms) and left_ms < arrived_ms {
    Exchange { arrived_ms, left_ms, is_sash_passed: false }
  } else {
    Exchange { arrived_ms, left_ms: arrived_ms, is_sash_passed: true }
  }
}
