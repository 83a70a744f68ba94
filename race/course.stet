// The road that the caller supplies. The ranges are wide enough for any real road and weather.

pub type StretchLength = Int where 1 <= it <= 1_000_000
pub type Grade = Int where -300 <= it <= 300
pub type Wind = Int where -30_000 <= it <= 30_000

// A piece of road with one slope and one wind.
pub data Stretch {
  length_m: StretchLength,
  // The metres climbed in each kilometre. It's negative downhill.
  grade_m_per_km: Grade = 0,
  // The wind in the runners' faces. A tailwind is negative.
  headwind_mm_per_s: Wind = 0,
}

// Positions are in micrometres, so that millimetres a second times milliseconds needs no rounding.
pub const um_per_m = 1_000_000

pub spec fn total_m(stretches: [Stretch]) -> Int { stretches.sum(stretch => stretch.length_m) }

// The road from a position onward. The position is into_um along the first of these stretches.
pub data Ahead { stretches: [Stretch], into_um: Int }
  where stretches.size > 0 and 0 <= into_um < stretches[0].length_m * um_per_m

// This is what's left of the stretches after walking from the start to the position.
pub spec fn is_ahead_of(ahead: Ahead, stretches: [Stretch], position_um: Int) -> Bool {
  passed = stretches.size - ahead.stretches.size
  passed >= 0
    and ahead.stretches == stretches[passed..]
    and position_um == total_m(stretches[..passed]) * 1_000_000 + ahead.into_um
}

// One leg's stretches, laid end to end.
pub type Road {
  pub readonly stretches: List<Stretch>,
  ends_um: List<Int>,
  pub readonly length_m: Int,
}
  claim @length_m == total_m(@stretches) and @ends_um.size == @stretches.size
  claim every at, end_um in @ends_um { end_um == total_m(@stretches[..at + 1]) * 1_000_000 }

pub fn Road.new(stretches: [Stretch]) -> Road {
  claim result.stretches == stretches

  var ends_um = List<Int>(), length_m = 0
  for stretch in stretches {
    length_m += stretch.length_m
    ends_um.push(length_m * um_per_m)
  }

  Road { stretches, ends_um, length_m }
}

pub fn Road.length_um(self) -> Int { @length_m * um_per_m }

// The position has to be short of the finish.
pub fn Road.ahead_of(self, position_um: Int) -> Ahead {
  claim is_ahead_of(result, @stretches, position_um)

  at = @ends_um.partition_point(end_um => end_um <= position_um)
  begin_um = @ends_um[at] - @stretches[at].length_m * um_per_m
  Ahead { stretches: @stretches[at..], into_um: position_um - begin_um }
}
