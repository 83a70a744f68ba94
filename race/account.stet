// What it means for a Run to be a true account of a track, which is a runner's strides in order.
// Only claims use these.

import ./stride { Stride }
import ./timing { Run, Spell, Split }

pub spec fn is_true_account(run: Run, track: [Stride], length_m: Int) -> Bool {
  (run.splits.size - 1) * 1_000 < length_m <= run.splits.size * 1_000
    and has_true_splits(run.splits, track, run.start_ms, length_m)
    and has_true_spells(run.spells, track, run.start_ms)
    and run.sheltered_ms == time_in_shelter_ms(track, length_m)
    and run.splits.last() is some(last)
    and run.time_ms == last.elapsed_ms
    and run.finish_ms == run.start_ms + last.elapsed_ms
}

// The splits are at the kilometre marks in order, and then at the line.
pub spec fn has_true_splits(
  splits: [Split],
  track: [Stride],
  start_ms: Int,
  length_m: Int,
) -> Bool {
  every at, split in splits {
    split.distance_m == min((at + 1) * 1_000, length_m)
      and any taken in track { is_split_of(split, taken, start_ms) }
  }
}

// The stride passed the mark, and the time is the first whole millisecond at or past it.
pub spec fn is_split_of(split: Split, taken: Stride, start_ms: Int) -> Bool {
  motion = taken.motion
  to_go_um = split.distance_m * 1_000_000 - motion.from_um
  running_ms = start_ms + split.elapsed_ms - motion.start_ms
  1 <= running_ms <= motion.duration_ms
    and motion.speed * (running_ms - 1) < to_go_um <= motion.speed * running_ms
    and split.reserve_mm == taken.reserve_um / 1_000
    and split.move == taken.move
    and split.sheltered_by == taken.sheltered_by
}

// There's a spell for the first stride, and for each change of move.
pub spec fn has_true_spells(spells: [Spell], track: [Stride], start_ms: Int) -> Bool {
  firsts = changes_of_move(track)
  spells.size == firsts.size and every at, spell in spells {
    spell.move == firsts[at].move
      and spell.from_m == firsts[at].motion.from_um / 1_000_000
      and spell.elapsed_ms == firsts[at].motion.start_ms - start_ms
  }
}

spec fn changes_of_move(track: [Stride]) -> [Stride] {
  claim result.last()?.move == track.last()?.move

  last = track.last() else return []
  earlier = track[..track.size - 1]
  changes_of_move(earlier) + if earlier.last()?.move == last.move { [] } else { [last] }
}

// A sheltered stride counts in full, or else up to the line.
pub spec fn time_in_shelter_ms(track: [Stride], length_m: Int) -> Int {
  track.sum(taken => {
    motion = taken.motion
    to_line_ms = (length_m * 1_000_000 - motion.from_um).ceil_div(motion.speed)
    if taken.sheltered_by is none { 0 } else { min(motion.duration_ms, to_line_ms) }
  })
}
