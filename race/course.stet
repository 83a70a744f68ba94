// The road that the caller supplies. The ranges are wide enough for any real road and weather.

pub type StretchLength = Int where 1 <= it <= 1_000_000
pub type Grade = Int where -300 <= it <= 300
pub type Wind = Int where -30_000 <= it <= 30_000

// A piece of road with one slope and one wind.
pub data Stretch {
  length_m: StretchLength,
  // The metres climbed in each kilometre. It's negative downhill.
  grade_m_per_km: Grade = 0,
  // The wind in the runners' faces. A tailwind is negative.
  headwind_mm_per_s: Wind = 0,
}
