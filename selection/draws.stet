// Draws the changes to a day's form and wind. Nothing here can see a trial, so a draw can't depend
// on its size or on its lineups.

import random
import ./limits { most_days, most_runners }

pub type DayIndex = Int where 0 <= it < most_days

// A course has no more legs than its squad has runners.
pub type LegIndex = Int where 0 <= it < most_runners

// Whose a draw is.
pub type Owner = squad(position: Size) | rival(rival: Size, leg: LegIndex) | wind(leg: LegIndex)

// Returns a whole number from minus to plus the spread. Every draw has a stream of its own, so that
// none depends on which others are made.
pub fn draw(seed: u64, day: DayIndex, owner: Owner, spread: Int) -> Int {
  claim -spread <= result <= spread

  var rng = random.stream(seed, stream_of(day, owner))
  rng.below(2 * spread + 1) - spread
}

// The three kinds of owner take turns. Every rival has room for the most legs, and every owner for
// the most days, so that a trial's own size plays no part.
fn stream_of(day: DayIndex, owner: Owner) -> Int {
  turn = match owner {
    :squad(position) => position * 3
    :rival(rival, leg) => (rival * most_runners + leg) * 3 + 1
    :wind(leg) => leg * 3 + 2
  }

  turn * most_days + day
}

pub proof fn no_two_draws_share_a_stream(
  day: DayIndex,
  owner: Owner,
  other_day: DayIndex,
  other: Owner,
) {
  claim if stream_of(day, owner) == stream_of(other_day, other) {
    day == other_day and owner == other
  }
}
