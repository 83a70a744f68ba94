// Who is out of the wind. That depends only on where the runners are, and not on what they intend.

import ./stride { Motion, Stride }

// A runner who is any nearer than this is alongside, and not ahead.
pub const nearest_um = 500_000
pub const farthest_um = 3_000_000

// The two run for the same stretch of time, and at every millisecond of it the front one is from
// half a metre to three metres ahead.
pub spec fn is_close_ahead(front: Motion, back: Motion) -> Bool {
  front.start_ms == back.start_ms
    and front.duration_ms == back.duration_ms
    and every elapsed_ms in 0..=back.duration_ms {
      500_000 <= front.from_um - back.from_um + (front.speed - back.speed) * elapsed_ms <= 3_000_000
    }
}

// Returns the team of the nearest runner who is close ahead for the whole of the motion.
// `ahead` has this tick's strides of the runners in front, with the nearest last.
pub inline fn find_shelter(motion: Motion, ahead: [Stride]) -> Size? {
  claim if result is some(team) {
    any other in ahead { other.team == team and is_close_ahead(other.motion, motion) }
  }

  for other in reverse ahead {
    if other.motion.from_um - motion.from_um > farthest_um { break }
    if gives_shelter(other.motion, motion) { return other.team }
  }

  none
}

// Both speeds are constant, so a gap that's right at both ends is right in between.
fn gives_shelter(front: Motion, back: Motion) -> Bool {
  claim if result { is_close_ahead(front, back) }

  front.start_ms == back.start_ms
    and front.duration_ms == back.duration_ms
    and nearest_um <= front.from_um - back.from_um <= farthest_um
    and nearest_um <= front.to_um() - back.to_um() <= farthest_um
}
