// The runners that the caller supplies. The ranges reach from beyond a world record to a stroll.

pub type Pace = Int where 120_000 <= it <= 1_200_000
pub type ReserveSize = Int where 0 <= it <= 10_000
pub type Skill = Int where 50 <= it <= 150

// How much a runner will risk to be in a pack.
pub type Temperament =
  // Chases only across small gaps, and lets a pack go as soon as it costs more than planned.
  | patient
  // Overspends a little to stay in a pack, but lets go before the reserve is empty.
  | balanced
  // Chases from far back, and hangs on until the reserve is empty. Only a bold runner can blow up.
  // One who is given no reserve races as if balanced.
  | bold

pub data Runner {
  // The pace that the runner can hold without tiring, alone on a flat road in still air.
  pace_ms_per_km: Pace,
  // About how many metres the runner can gain by going harder than that. 200 to 400 is usual.
  reserve_m: ReserveSize,
  // 100 is ordinary. A runner with 125 loses a fifth less to a climb.
  climbing: Skill = 100,
  // 100 is ordinary. A runner with 125 gains a quarter more from a descent.
  descending: Skill = 100,
  temperament: Temperament = :balanced,
  // In a trial, the most that the pace can be off on a day, either way. A single race ignores it.
  form_spread_ms_per_km: Int = 0,
}
