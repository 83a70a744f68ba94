// The plain way: list every lineup, and sort them.
fn every_pick(times: Times) -> List<Pick> {
  var picks: List<Pick> = [Pick { lineup: [], paper_time_ms: 0 }]
  for leg in times.by_leg {
    var longer = List<Pick>()
    for pick in picks {
      for runner, time_ms in leg {
        if pick.lineup.has(runner) { continue }

        paper_time_ms = pick.paper_time_ms + (time_ms else continue)
        longer.push(Pick { lineup: pick.lineup + [runner], paper_time_ms })
      }
    }

    picks = longer
  }

  // They were listed in order of squad position, and the sort is stable.
  picks.sorted_by(pick => pick.paper_time_ms)
}

type Few = Int where 0 <= it <= 6
type AnyCount = Int where 1 <= it <= 100

// With so few different times there are many ties.
fn time_or_bar(drawn: Few) -> Int? {
  if drawn == 6 { none } else { drawn }
}

test "the best lineups are the first of all the lineups in order" (
  drawn: [[Few; 6]; 6],
  spare_runners: Few,
  legs: Few,
  count: AnyCount,
) {
  runners = min(legs + spare_runners, 6)
  by_leg = drawn[..legs].map(leg => leg[..runners].map(time_or_bar))
  times = Times { runners, by_leg }
  expect best_lineups(times, count) == every_pick(times).first_items(count)
}

test "a runner who is best on the first leg is saved for one that nobody else may run" {
  times = Times { runners: 2, by_leg: [[1, 50], [7, none]] }
  expect best_lineups(times, 1) == [Pick { lineup: [1, 0], paper_time_ms: 57 }]
}

test "there's no lineup if two legs need the same runner, or there are more legs than runners" {
  expect best_lineups(Times { runners: 2, by_leg: [[1, none], [1, none]] }, 5) == []
  expect best_lineups(Times { runners: 1, by_leg: [[1], [1]] }, 5) == []
}

test "the last of twenty runners can be picked" {
  leg = List<Int?>.filled_by(20, runner => 100 - runner)
  picks = best_lineups(Times { runners: 20, by_leg: [leg, leg] }, 3)
  expect picks.map(pick => pick.lineup) == [[18, 19], [19, 18], [17, 19]]
}
