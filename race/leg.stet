// Runs one leg for all the teams. Each leg has its own piece of road, so it needs nothing from the
// others but its start times.

import ./course { Road }
import ./racer { Racer }
import ./runner { Runner }
import ./stride { Stride, tick_ms }
import ./timing { Run, Sheet }

pub data Entrant { runner: Runner, start_ms: Int }

// Takes and returns one item for each team.
pub fn run_leg(road: Road, entrants: [Entrant]) -> List<Run> {
  claim result.size == entrants.size
  claim every team, run in result {
    run.start_ms == entrants[team].start_ms and run.time_ms == run.finish_ms - run.start_ms
  }

  var racers = line_up(entrants)
  var sheets = entrants.map(entrant => Sheet(entrant.start_ms, road.length_m))
  while next_tick_end(road, racers) is some(until_ms) {
    for taken in run_tick(road, edit racers, until_ms) { sheets[taken.team].record(taken) }
  }

  sheets.map(sheet => sheet.finished_run())
}

fn line_up(entrants: [Entrant]) -> List<Racer> {
  List.filled_by(entrants.size, team => Racer(team, entrants[team].runner, entrants[team].start_ms))
}

// Ticks end on the race clock's whole seconds, and those with nobody on the road are skipped.
// Returns none once everyone has finished.
fn next_tick_end(road: Road, racers: [Racer]) -> Int? {
  clocks = racers.filter_map(racer => if racer.has_finished(road) { none } else { racer.clock_ms })
  earliest_ms = try clocks.min()
  (earliest_ms / tick_ms + 1) * tick_ms
}

// Moves everyone who is on the road up to the end of the tick. They go from front to back, so that
// each can answer what those ahead do in this same second.
fn run_tick(road: Road, edit racers: [Racer], until_ms: Int) -> List<Stride> {
  var strides = List<Stride>()
  for team in road_order(road, racers, until_ms) {
    taken = racers[team].run(road, strides, until_ms - racers[team].clock_ms)
    strides.push(taken)
  }

  strides
}

// Returns the teams that are on the road in this tick, with the leader first. Of runners who are
// level, as at a mass start, the faster counts as in front.
fn road_order(road: Road, racers: [Racer], until_ms: Int) -> List<Size> {
  var teams = List<Size>()
  for team, racer in racers {
    if racer.clock_ms < until_ms and not racer.has_finished(road) { teams.push(team) }
  }

  teams.sort_by(team => {
    racer = racers[team]
    (-racer.position_um, racer.clock_ms, racer.runner.pace_ms_per_km)
  })

  teams
}
