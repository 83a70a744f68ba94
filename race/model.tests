// A slow, plain version of a leg, written from README.md and NOTES.md. It takes each stride from
// the real Racer, which the audit in leg.tests checks. The turns and the timing are its own.

import ./course { Road, Stretch }
import ./leg { Entrant }
import ./racer { Racer }
import ./stride { Stride }
import ./timing { Run, Spell, Split }

pub fn run_leg_plainly(stretches: [Stretch], entrants: [Entrant]) -> List<Run> {
  length_m = stretches.sum(stretch => stretch.length_m)
  tracks_of(Road(stretches), length_m, entrants).map(track => time_track(track, length_m))
}

// Returns each team's strides.
fn tracks_of(road: Road, length_m: Int, entrants: [Entrant]) -> List<List<Stride>> {
  var racers = List<Racer>(), tracks = List.filled(entrants.size, List<Stride>())
  for team, entrant in entrants { racers.push(Racer(team, entrant.runner, entrant.start_ms)) }

  var until_ms = 0
  while racers.any(racer => racer.position_um < length_m * 1_000_000) {
    until_ms += 1_000
    turns = racers
      .filter(racer => racer.clock_ms < until_ms and racer.position_um < length_m * 1_000_000)
      .map(racer => (-racer.position_um, racer.clock_ms, racer.runner.pace_ms_per_km, racer.team))

    var ahead = List<Stride>()
    for (_, clock_ms, _, team) in turns.sorted() {
      taken = racers[team].run(road, ahead, until_ms - clock_ms)
      ahead.push(taken)
      tracks[team].push(taken)
    }
  }

  tracks
}

fn time_track(track: [Stride], length_m: Int) -> Run {
  start_ms = track[0].motion.start_ms
  var splits = List<Split>()
  for mark_m in 1_000..length_m by 1_000 { splits.push(split_at(track, mark_m)) }

  finish = split_at(track, length_m)
  finish_ms = start_ms + finish.elapsed_ms
  sheltered_ms = track.filter(taken => taken.sheltered_by is not none).sum(taken => {
    min(taken.motion.start_ms + taken.motion.duration_ms, finish_ms) - taken.motion.start_ms
  })

  spells = track.chunks_by(taken => taken.move).map(same => Spell {
    move: same[0].move,
    from_m: same[0].motion.from_um / 1_000_000,
    elapsed_ms: same[0].motion.start_ms - start_ms,
  })

  splits.push(finish)
  Run { start_ms, finish_ms, time_ms: finish.elapsed_ms, sheltered_ms, splits, spells }
}

// Watches the last stride that began short of the mark, a millisecond at a time.
fn split_at(track: [Stride], mark_m: Int) -> Split {
  mark_um = mark_m * 1_000_000
  taken = track.last_where(each_one => each_one.motion.from_um < mark_um) else panic("no strides")
  var position_um = taken.motion.from_um, clock_ms = taken.motion.start_ms
  while position_um < mark_um {
    position_um += taken.motion.speed
    clock_ms += 1
  }

  Split {
    distance_m: mark_m,
    elapsed_ms: clock_ms - track[0].motion.start_ms,
    reserve_mm: taken.reserve_um / 1_000,
    move: taken.move,
    sheltered_by: taken.sheltered_by,
  }
}
