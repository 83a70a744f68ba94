// Turns a runner's strides into splits and a leg time.

import ./account { has_true_spells, has_true_splits, is_true_account, time_in_shelter_ms }
import ./course { um_per_m }
import ./stride { Move, Stride }

// How a runner passed a kilometre mark, or the end of the leg.
pub data Split {
  distance_m: Int,
  // The time since this runner started.
  elapsed_ms: Int,
  // What was left of the reserve at the end of that second.
  reserve_mm: Int,
  move: Move,
  // The team of the runner who was keeping the wind off this one.
  sheltered_by: Size?,
}

// A runner began a move, and kept to it until the next spell or the line.
pub data Spell { move: Move, from_m: Int, elapsed_ms: Int }

// One runner's leg. The start and the finish are on the race clock, which starts at the first gun.
pub data Run {
  start_ms: Int,
  finish_ms: Int,
  time_ms: Int,
  // How much of that time was spent out of the wind.
  sheltered_ms: Int,
  // One for each whole kilometre, and the last at the end of the leg.
  splits: List<Split>,
  // Everything that the runner did, in order.
  spells: List<Spell>,
}

const split_every_m = 1_000

// The record of a run that's under way.
pub type Sheet {
  pub readonly start_ms: Int,
  pub readonly length_m: Int,
  sheltered_ms: Int = 0,
  splits: List<Split> = [],
  spells: List<Spell> = [],
  // The strides so far. They aren't stored, and only proofs can read them.
  pub readonly track: ProofOnly<List<Stride>> = proof_only([]),
}
  claim has_true_splits(@splits, @track, @start_ms, @length_m)
  claim has_true_spells(@spells, @track, @start_ms)
  claim @sheltered_ms == time_in_shelter_ms(@track, @length_m)
  claim @splits.size == 0 or (@splits.size - 1) * 1_000 < @length_m
  // No mark that has been reached is without its split.
  claim if next_mark_m(@splits.size, @length_m) is some(mark_m) {
    reached_um(@track) < mark_m * 1_000_000
  }

pub spec fn reached_um(track: [Stride]) -> Int {
  last = track.last() else return 0
  last.motion.from_um + last.motion.speed * last.motion.duration_ms
}

pub fn Sheet.new(start_ms: Int, length_m: Int) -> Sheet { Sheet { start_ms, length_m } }

pub fn Sheet.record(edit self, taken: Stride) {
  proved require taken.motion.from_um == reached_um(@track)
  claim @track == old @track + [taken]
  claim @start_ms == old @start_ms and @length_m == old @length_m

  @track = proof_only(@track + [taken])
  motion = taken.motion
  if @spells.last()?.move != taken.move {
    elapsed_ms = motion.start_ms - @start_ms
    @spells.push(Spell { move: taken.move, from_m: motion.from_um / um_per_m, elapsed_ms })
  }

  if taken.sheltered_by is not none {
    line_ms = motion.time_at(@length_m * um_per_m)
    @sheltered_ms += min(motion.duration_ms, line_ms - motion.start_ms)
  }

  // One stride can pass both the last kilometre mark and the line.
  while next_mark_m(@splits.size, @length_m) is some(mark_m)
      and mark_m * um_per_m <= motion.to_um() {
    invariant has_true_splits(@splits, @track, @start_ms, @length_m)
    invariant if next_mark_m(@splits.size, @length_m) is some(next_m) {
      motion.from_um < next_m * 1_000_000
    }

    @splits.push(Split {
      distance_m: mark_m,
      elapsed_ms: motion.time_at(mark_m * um_per_m) - @start_ms,
      reserve_mm: taken.reserve_um / 1_000,
      move: taken.move,
      sheltered_by: taken.sheltered_by,
    })
  }
}

fn next_mark_m(marks_passed: Size, length_m: Int) -> Int? {
  passed_m = marks_passed * split_every_m
  if passed_m < length_m { min(passed_m + split_every_m, length_m) } else { none }
}

pub fn Sheet.finished_run(self) -> Run {
  proved require reached_um(@track) >= @length_m * 1_000_000
  require next_mark_m(@splits.size, @length_m) is none
  claim result.start_ms == @start_ms and is_true_account(result, @track, @length_m)

  time_ms = @splits[@splits.size - 1].elapsed_ms
  Run {
    start_ms: @start_ms,
    finish_ms: @start_ms + time_ms,
    time_ms,
    sheltered_ms: @sheltered_ms,
    splits: @splits,
    spells: @spells,
  }
}
