// The limited reserve that pays for any effort above a runner's steady one.

import ./course { um_per_m }
import ./effort { Effort, SteadyEffort }
import ./runner { Runner }

// Work is measured as a distance: an effort multiplied by the time that it's kept up.
pub type Reserve {
  pub readonly steady: SteadyEffort,
  pub readonly capacity_um: Int,
  pub readonly left_um: Int,
  // True once the runner has blown up. Nothing comes back after that.
  pub readonly is_spent: Bool = false,
}
  claim 0 <= @left_um <= @capacity_um
  claim if @is_spent { @left_um == 0 }

pub fn Reserve.new(runner: Runner) -> Reserve {
  claim result.left_um == result.capacity_um == runner.reserve_m * 1_000_000

  capacity_um = runner.reserve_m * um_per_m
  Reserve { steady: effort.steady_effort(runner), capacity_um, left_um: capacity_um }
}

pub fn Reserve.can_pay(self, work: Effort, duration_ms: Size) -> Bool {
  (work - @steady) * duration_ms <= @left_um
}

// Pays in full for an effort above the steady one. Half of what's saved by an easier one comes
// back, so surging and then resting is always worse than running evenly.
pub fn Reserve.pay(edit self, work: Effort, duration_ms: Size) {
  proved require @can_pay(work, duration_ms)
  claim @steady == old @steady and @capacity_um == old @capacity_um and @is_spent == old @is_spent
  claim if work >= @steady { @left_um == old @left_um - (work - @steady) * duration_ms }
  claim if work < @steady and not @is_spent {
    @left_um == min(old @left_um + (@steady - work) * duration_ms / 2, @capacity_um)
  }

  if @is_spent { return }

  cost_um = (work - @steady) * duration_ms
  @left_um = if cost_um >= 0 {
    @left_um - cost_um
  } else {
    min(@left_um - cost_um / 2, @capacity_um)
  }
}

pub fn Reserve.blow_up(edit self) {
  @left_um = 0
  @is_spent = true
}
