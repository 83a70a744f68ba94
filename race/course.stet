// The road that the caller supplies. The ranges are wide enough for any real road and weather.

pub type StretchLength = Int where 1 <= it <= 1_000_000
pub type Grade = Int where -300 <= it <= 300
pub type Wind = Int where -30_000 <= it <= 30_000

// A piece of road with one slope and one wind.
pub data Stretch {
  length_m: StretchLength,
  // The metres climbed in each kilometre. It's negative downhill.
  grade_m_per_km: Grade = 0,
  // The wind in the runners' faces. A tailwind is negative.
  headwind_mm_per_s: Wind = 0,
}

// Positions are in micrometres, so that millimetres a second times milliseconds needs no rounding.
pub const um_per_m = 1_000_000

pub spec fn total_m(stretches: [Stretch]) -> Int { stretches.sum(stretch => stretch.length_m) }

// The stretch that a runner is on, found by walking from the start. It's none from the line on.
pub spec fn stretch_under(stretches: [Stretch], position_um: Int) -> Stretch? {
  first = try stretches.first()
  beyond_um = position_um - first.length_m * 1_000_000
  if beyond_um < 0 { first } else { stretch_under(stretches[1..], beyond_um) }
}

// One leg's stretches, laid end to end.
pub type Road {
  pub readonly stretches: List<Stretch>,
  ends_um: List<Int>,
  pub readonly length_m: Int,
}
  claim @length_m == total_m(@stretches) and @ends_um.size == @stretches.size
  claim every at, end_um in @ends_um { end_um == total_m(@stretches[..at + 1]) * 1_000_000 }

pub fn Road.new(stretches: [Stretch]) -> Road {
  claim result.stretches == stretches

  var ends_um = List<Int>(), length_m = 0
  for stretch in stretches {
    length_m += stretch.length_m
    ends_um.push(length_m * um_per_m)
  }

  Road { stretches, ends_um, length_m }
}

pub fn Road.length_um(self) -> Int { @length_m * um_per_m }

// The position has to be short of the finish.
pub fn Road.stretch_at(self, position_um: Int) -> Stretch {
  claim stretch_under(@stretches, position_um) == result

  at = @ends_um.partition_point(end_um => end_um <= position_um)
  proof is_found_by_walking(@stretches, at, position_um)
  @stretches[at]
}

proof fn is_found_by_walking(stretches: [Stretch], at: Int, position_um: Int) {
  claim if 0 <= at < stretches.size
      and (at == 0 or total_m(stretches[..at]) * 1_000_000 <= position_um)
      and position_um < total_m(stretches[..at + 1]) * 1_000_000 {
    stretch_under(stretches, position_um) == stretches[at]
  }

  if 0 < at < stretches.size {
    is_found_by_walking(stretches[1..], at - 1, position_um - stretches[0].length_m * 1_000_000)
  }
}
