// Who is out of the wind. That depends only on where the runners are, and not on what they intend.

import ./stride { Motion, Stride }

// A runner who is any nearer than this is alongside, and not ahead.
pub const nearest_um = 500_000
pub const farthest_um = 3_000_000

// Returns the team of the nearest runner who is close ahead for the whole of the motion.
// `ahead` has this tick's strides of the runners in front, with the nearest last.
pub fn find_shelter(motion: Motion, ahead: [Stride]) -> Size? {
  for other in reverse ahead {
    if other.motion.from_um - motion.from_um > farthest_um { break }
    if gives_shelter(other.motion, motion) { return other.team }
  }

  none
}

// Both speeds are constant, so a gap that's right at both ends is right in between.
fn gives_shelter(front: Motion, back: Motion) -> Bool {
  front.start_ms == back.start_ms
    and front.duration_ms == back.duration_ms
    and nearest_um <= front.from_um - back.from_um <= farthest_um
    and nearest_um <= front.to_um() - back.to_um() <= farthest_um
}
