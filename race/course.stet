// The road that the caller supplies. The ranges are wide enough for any real road and weather.

pub type StretchLength = Int where 1 <= it <= 1_000_000
pub type Grade = Int where -300 <= it <= 300
pub type Wind = Int where -30_000 <= it <= 30_000

// A piece of road with one slope and one wind.
pub data Stretch {
  length_m: StretchLength,
  // The metres climbed in each kilometre. It's negative downhill.
  grade_m_per_km: Grade = 0,
  // The wind in the runners' faces. A tailwind is negative.
  headwind_mm_per_s: Wind = 0,
}

// Positions are in micrometres, so that millimetres a second times milliseconds needs no rounding.
pub const um_per_m = 1_000_000

// One leg's stretches, laid end to end.
pub type Road { stretches: List<Stretch>, ends_um: List<Int>, pub readonly length_m: Int }

pub fn Road.new(stretches: [Stretch]) -> Road {
  var ends_um = List<Int>(), length_m = 0
  for stretch in stretches {
    length_m += stretch.length_m
    ends_um.push(length_m * um_per_m)
  }

  Road { stretches, ends_um, length_m }
}

pub fn Road.length_um(self) -> Int { @length_m * um_per_m }

// The position has to be short of the finish.
pub fn Road.stretch_at(self, position_um: Int) -> Stretch {
  @stretches[@ends_um.partition_point(end_um => end_um <= position_um)]
}
