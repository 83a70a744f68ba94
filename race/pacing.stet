// How hard a runner plans to work, so as to spread their reserve over the leg. That effort is their
// budget, which the tactics judge every pack and chase by.

import ./course { um_per_m }
import ./effort { Effort, Speed, SteadyEffort }
import ./stride { tick_ms }

// This far from the line, a runner starts to spend all that's left.
pub const kick_um = 400 * um_per_m

// Until the kick, runners budget as if the leg were this much longer, which leaves them something
// to kick with.
const held_back_um = 1_200 * um_per_m

// But they keep no more than this distance would cost at their top effort. It's short of the whole
// kick, so that the budget rises smoothly into that, and doesn't swing about just before it.
const run_in_um = 350 * um_per_m

const top_effort_percent = 115

// Nobody plans to work harder than this, however much they have left.
pub fn top_effort(steady: SteadyEffort) -> Effort { steady * top_effort_percent / 100 }

// Returns the effort that would spread a reserve evenly over the rest of the leg, less what's kept
// for the kick. The time that the road will take is judged at the given speed.
pub fn budget(steady: SteadyEffort, speed: Speed, reserve_um: Int, remaining_um: Int) -> Effort {
  extra = if remaining_um <= kick_um {
    reserve_um / time_for(remaining_um, speed)
  } else {
    keeping_a_share = reserve_um / time_for(remaining_um + held_back_um, speed)

    most_kept_um = (top_effort(steady) - steady) * time_for(run_in_um, speed)
    keeping_the_most = (reserve_um - most_kept_um) / time_for(remaining_um - run_in_um, speed)

    // The first is usually larger. The second takes over just when the first would leave more than
    // the run-in can spend, as with a large reserve on a short leg, or after long in shelter.
    max(keeping_a_share, keeping_the_most)
  }

  min(steady + extra, top_effort(steady))
}

// Even the last stride lasts a whole tick, and has to be paid for.
fn time_for(distance_um: Int, speed: Speed) -> Int { max(distance_um / speed, tick_ms) }
