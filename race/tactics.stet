// How a runner decides what to do in the next second. Nothing here changes the race: a plan is
// only a wish, and the racer charges for whatever comes of it.

import ./course { um_per_m }
import ./effort { Effort, Ground, Speed }
import ./reserve { Reserve }
import ./stride { Move, tick_ms }

// What a runner knows of their own race.
pub data Situation { ground: Ground, reserve: Reserve, remaining_um: Int, last_speed: Speed }

pub data Plan { move: Move, speed: Speed }

const kick_um = 400 * um_per_m

// Until the kick, runners budget as if the leg were this much longer, which leaves them something
// to kick with.
const held_back_um = 1_200 * um_per_m

// Nobody can work harder than this share of their steady effort, however much they have left.
const sprint_percent = 115

pub fn choose_plan(situation: Situation) -> Plan {
  speed = situation.ground.speed_for(situation.budget())
  Plan { move: if situation.is_kicking() { :kicking } else { :own_pace }, speed }
}

fn Situation.is_kicking(self) -> Bool { @remaining_um <= kick_um }

fn Situation.sprint(self) -> Effort { @reserve.steady * sprint_percent / 100 }

// Returns the effort that would spread the reserve evenly over the rest of the leg.
fn Situation.budget(self) -> Effort {
  distance_um = if @is_kicking() { @remaining_um } else { @remaining_um + held_back_um }

  // Even the last stride lasts a whole tick, and has to be paid for.
  time_ms = max(distance_um / @last_speed, tick_ms)
  min(@reserve.steady + @reserve.left_um / time_ms, @sprint())
}
