// Runs one leg for all the teams. Each leg has its own piece of road, so it needs nothing from the
// others but its start times.

import ./course { Road }
import ./racer { Racer, is_sheltered_fairly }
import ./rules {
  Tracks, has_fair_shelter, is_borne_out_by, is_fair_leg, is_fair_stride, is_fair_track,
  progress_after, progress_of,
}
import ./runner { Runner }
import ./stride { Stride, tick_ms }
import ./timing { Run, Sheet, reached_um }

pub data Entrant { runner: Runner, start_ms: Int }

// Takes and returns one item for each team.
pub fn run_leg(road: Road, entrants: [Entrant]) -> List<Run> {
  claim result.size == entrants.size
  claim every team, run in result {
    run.start_ms == entrants[team].start_ms and run.time_ms == run.finish_ms - run.start_ms
  }

  claim is_fair_leg(result, entrants.map(entrant => entrant.runner), road.stretches)

  var racers = line_up(entrants)
  var sheets = entrants.map(entrant => Sheet(entrant.start_ms, road.length_m))
  while next_tick_end(road, racers) is some(until_ms) {
    decreases road_left_um(road, racers)
    invariant sheets.size == racers.size == entrants.size
    invariant every team, sheet in sheets { is_in_step(sheet, racers[team], entrants[team], road) }

    // Tracks only grow, so a stride that once gave shelter stays on record.
    invariant has_fair_shelter(tracks_on(sheets))

    record_tick(edit sheets, run_tick(road, edit racers, until_ms))
  }

  runs = sheets.map(sheet => sheet.finished_run())
  spec tracks = Tracks { of_team: tracks_on(sheets) }
  prove is_borne_out_by(
    tracks.of_team,
    runs,
    entrants.map(entrant => entrant.runner),
    road.stretches,
  )
  runs
}

// The sheet has the entrant's strides so far, and the racer is where those lead.
spec fn is_in_step(sheet: Sheet, racer: Racer, entrant: Entrant, road: Road) -> Bool {
  sheet.start_ms == entrant.start_ms
    and sheet.length_m == road.length_m
    and racer.runner == entrant.runner
    and racer.progress() == progress_of(sheet.track, entrant.start_ms, entrant.runner)
    and is_fair_track(sheet.track, entrant.start_ms, entrant.runner, road.stretches)
}

spec fn road_left_um(road: Road, racers: [Racer]) -> Int {
  racers.sum(racer => max(road.length_m * 1_000_000 - racer.position_um, 0))
}

spec fn is_on_road(racer: Racer, road: Road, until_ms: Int) -> Bool {
  racer.clock_ms < until_ms and racer.position_um < road.length_m * 1_000_000
}

spec fn tracks_on(sheets: [Sheet]) -> [List<Stride>] { sheets.map(sheet => sheet.track) }

fn line_up(entrants: [Entrant]) -> List<Racer> {
  List.filled_by(entrants.size, team => Racer(team, entrants[team].runner, entrants[team].start_ms))
}

fn record_tick(edit sheets: [Sheet], strides: [Stride]) {
  proved require has_one_each(strides)
  proved require every taken in strides {
    taken.team < sheets.size and taken.motion.from_um == reached_um(sheets[taken.team].track)
  }

  claim every taken in strides {
    sheets[taken.team].track == (old sheets)[taken.team].track + [taken]
  }

  claim every team, sheet in sheets {
    before = (old sheets)[team]
    sheet.start_ms == before.start_ms
      and sheet.length_m == before.length_m
      and (has_moved(team, strides) or sheet.track == before.track)
  }

  claim if has_fair_shelter(tracks_on(old sheets)) and has_fair_shelter_within(strides) {
    has_fair_shelter(tracks_on(sheets))
  }

  for done, taken in strides {
    invariant every earlier in strides[..done] {
      sheets[earlier.team].track == (old sheets)[earlier.team].track + [earlier]
    }

    invariant every team, sheet in sheets {
      before = (old sheets)[team]
      sheet.start_ms == before.start_ms
        and sheet.length_m == before.length_m
        and (has_moved(team, strides[..done]) or sheet.track == before.track)
    }

    sheets[taken.team].record(taken)
  }
}

spec fn has_one_each(strides: [Stride]) -> Bool {
  every i in 0..strides.size {
    every j in 0..i { strides[i].team != strides[j].team }
  }
}

spec fn has_fair_shelter_within(strides: [Stride]) -> Bool {
  every taken in strides {
    is_sheltered_fairly(taken, strides) and taken.sheltered_by != taken.team
  }
}

spec fn has_moved(team: Int, strides: [Stride]) -> Bool {
  any taken in strides { taken.team == team }
}

// Ticks end on the race clock's whole seconds, and those with nobody on the road are skipped.
// Returns none once everyone has finished.
fn next_tick_end(road: Road, racers: [Racer]) -> Int? {
  claim match result {
    some(until_ms) => any racer in racers { is_on_road(racer, road, until_ms) }
    none => every racer in racers { racer.position_um >= road.length_m * 1_000_000 }
  }

  clocks = racers.filter_map(racer => if racer.has_finished(road) { none } else { racer.clock_ms })
  earliest_ms = try clocks.min()
  (earliest_ms / tick_ms + 1) * tick_ms
}

// Moves everyone who is on the road up to the end of the tick. They go from front to back, so that
// each can answer what those ahead do in this same second.
fn run_tick(road: Road, edit racers: [Racer], until_ms: Int) -> List<Stride> {
  proved require every team, racer in racers { racer.team == team }
  claim every team, racer in racers { racer.team == team }

  // Each stride is the real movement of its team's runner, and shelter comes only from another.
  claim every taken in result {
    taken.team < racers.size
      and is_move_of(taken, (old racers)[taken.team], racers[taken.team], road)
  }

  claim has_fair_shelter_within(result)
  claim has_one_each(result)
  claim every team, racer in racers { has_moved(team, result) or racer == (old racers)[team] }

  claim if any racer in old racers { is_on_road(racer, road, until_ms) } {
    road_left_um(road, racers) < road_left_um(road, old racers)
  }

  var strides = List<Stride>()
  order = road_order(road, racers, until_ms)
  for done, team in order {
    invariant every later in order[done..] { racers[later] == (old racers)[later] }
    invariant road_left_um(road, racers) + done <= road_left_um(road, old racers)
    invariant strides.size == done and every at, taken in strides { taken.team == order[at] }

    taken = racers[team].run(road, strides, until_ms - racers[team].clock_ms)
    strides.push(taken)
  }

  strides
}

spec fn is_move_of(taken: Stride, before: Racer, after: Racer, road: Road) -> Bool {
  is_fair_stride(taken, before.progress(), before.runner, road.stretches)
    and after.progress() == progress_after(taken)
    and after.runner == before.runner
}

// Returns the teams that are on the road in this tick, with the leader first. Of runners who are
// level, as at a mass start, the faster counts as in front.
fn road_order(road: Road, racers: [Racer], until_ms: Int) -> List<Size> {
  claim every team in result {
    team < racers.size and racers[team].position_um < road.length_m * 1_000_000
  }

  claim every i in 0..result.size {
    every j in 0..i { result[i] != result[j] }
  }

  claim every team, racer in racers { result.has(team) == is_on_road(racer, road, until_ms) }

  var teams = List<Size>()
  for team, racer in racers {
    if racer.clock_ms < until_ms and not racer.has_finished(road) { teams.push(team) }
  }

  teams.sort_by(team => {
    racer = racers[team]
    (-racer.position_um, racer.clock_ms, racer.runner.pace_ms_per_km)
  })

  teams
}
