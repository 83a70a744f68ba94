import ../race/course { Stretch }
import ../race/entries { Team }
import ../race/fields { AnyRoad, AnyRunner }
import ../race/samples { flat, runner_at, runners_at }
import ../sash { run_race }
import ./cases { initials, trio, two_legs }

fn names(picks: [Pick]) -> List<Text> { picks.map(pick => initials(pick.lineup)) }

test "a shortlist has every lineup if there are fewer than were asked for, with the best first" {
  picks = shortlist(two_legs(), trio(), 10, [])
  expect names(picks) == ["AC", "CA", "BC", "BA", "CB", "AB"]
  expect picks.map(pick => pick.paper_time_ms)
    == [520_000, 560_000, 570_000, 650_000, 660_000, 700_000]
}

test "a runner can be fixed to a leg, or barred from one" {
  fixed = Condition.fixed(runner: 1, leg: 0)
  expect names(shortlist(two_legs(), trio(), 10, [fixed])) == ["BC", "BA"]
  expect names(shortlist(two_legs(), trio(), 10, [fixed, fixed])) == ["BC", "BA"]
  expect names(shortlist(two_legs(), trio(), 3, [:barred(runner: 2, leg: 1)])) == ["CA", "BA", "CB"]
}

test "the fastest runner on the first leg needn't be picked for it" {
  legs = [flat(5_000), Leg { stretches: [Stretch { length_m: 5_000, grade_m_per_km: 60 }] }]
  squad = [
    Runner { ..runner_at(180, 250), climbing: 140 },
    Runner { ..runner_at(182, 250), climbing: 90 },
    runner_at(190, 250),
  ]

  expect shortlist(legs, squad, 3, []) == [
    Pick { lineup: [1, 0], paper_time_ms: 1_866_759 },
    Pick { lineup: [2, 0], paper_time_ms: 1_904_749 },
    Pick { lineup: [0, 1], paper_time_ms: 1_946_049 },
  ]
}

test "on a short leg, a large reserve beats a faster pace" {
  squad = [runner_at(172, 200), runner_at(180, 400)]

  expect names(shortlist([flat(3_000)], squad, 2, [])) == ["B", "A"]
}

test "ties go by squad position on the first leg, and then on the second" {
  picks = shortlist([flat(1_000), flat(1_000)], runners_at([200, 200, 200]), 4, [])
  expect names(picks) == ["AB", "AC", "BA", "BC"]
  expect picks.all(pick => pick.paper_time_ms == 400_000)
}

fn refusal_of(conditions: [Condition]) -> Text {
  _ = shortlist(two_legs(), trio(), 10, conditions) catch refusal { return "{refusal}" }
  "accepted"
}

test "conditions that leave no lineup are refused, with the first leg that can't be filled" {
  too_few = "no lineup is possible: the conditions leave too few runners for the legs up to index"
  expect refusal_of([:fixed(0, 0), :fixed(0, 1)]) == "{too_few} 1"
  expect refusal_of([:barred(0, 0), :barred(0, 1), :barred(1, 0), :barred(1, 1)]) == "{too_few} 1"
  expect refusal_of([:fixed(0, 0), :fixed(1, 0)]) == "{too_few} 0"
  expect refusal_of([:fixed(2, 0), :barred(2, 0)]) == "{too_few} 0"
}

test "a condition on a runner or a leg that doesn't exist is refused" {
  expect refusal_of([:barred(2, 1), :fixed(3, 0)])
    == "the condition at index 1 names runner 3, who isn't in the squad"
  expect refusal_of([:barred(0, 2)])
    == "the condition at index 0 names leg 2, which isn't on the course"
}

test "a shortlist is of 1 to 100 lineups, from a squad that can fill the course, of up to 20" {
  squad = runners_at(List.filled(21, 200))
  legs = [flat(10), flat(10)]
  expect shortlist(legs, squad[..20], 100, []).size == 100
  expect shortlist(legs, squad[..2], 1, []).size == 1
  expect shortlist(legs, squad, 1, []) fails :squad_too_large(runners: 21)
  expect shortlist(legs, squad[..1], 1, []) fails :squad_too_small(runners: 1, legs: 2)
  expect shortlist(legs, [], 1, []) fails :squad_too_small(runners: 0, legs: 2)
  expect shortlist(legs, trio(), 101, []) fails :wrong_lineup_count(count: 101)
  expect shortlist(legs, trio(), 0, []) fails :wrong_lineup_count(count: 0)
  expect shortlist(legs, trio(), -1, []) fails :wrong_lineup_count(count: -1)
}

test "a shortlist is refused for its count before its conditions, and for a runner before a leg" {
  (squad, fixed) = (runners_at([200, 200]), Condition.fixed(runner: 9, leg: 9))
  expect shortlist(two_legs(), squad, 0, [fixed]) fails :wrong_lineup_count(count: 0)
  expect shortlist(two_legs(), squad, 1, [fixed]) fails :unknown_runner_in_condition(
    condition: 0,
    runner: 9,
  )
}

test "a shortlist refuses a course that a race would" {
  expect shortlist([], trio(), 1, []) fails :bad_course(:no_legs)
  expect shortlist(two_legs().reversed(), trio(), 1, []) fails :bad_course(:cutoff_on_first_leg)
  expect shortlist([flat(1), Leg { stretches: [] }], trio(), 1, []) fails :bad_course(
    :leg_without_road(leg: 1)
  )
}

test "paper times ignore a good spread, and a bad one is refused" {
  var squad = trio()
  squad[2].form_spread_ms_per_km = 40_000
  expect shortlist(two_legs(), squad, 6, []) == shortlist(two_legs(), trio(), 6, [])

  squad[2].form_spread_ms_per_km = 40_001
  expect shortlist(two_legs(), squad, 6, []) fails :bad_form_spread(runner: 2, spread: 40_001)
}

type AnyPosition = Int where 0 <= it <= 3
type AnyLeg = Int where 0 <= it <= 2
type AnyCount = Int where 1 <= it <= 25
type AnyCondition = fix(AnyPosition, AnyLeg) | bar(AnyPosition, AnyLeg)
type AnyConditions = List<AnyCondition> where it.size <= 4

test "any shortlist is the start of a list of every lineup, timed by races of one runner" (
  roads: [AnyRoad; 3],
  drawn: [AnyRunner; 4],
  wishes: AnyConditions,
  count: AnyCount,
) {
  legs = roads.map(road => Leg { stretches: road.stretches() })

  // Nearly any generated spread would be refused.
  squad = drawn.map(who => Runner { ..who.runner(), form_spread_ms_per_km: 0 })
  times_ms = legs.map(leg => squad.map(runner => {
    run_race([leg], [Team { lineup: [runner] }])[0].standings[0].time_ms
  }))

  var picks = List<Pick>()
  for n in 0..64 {
    lineup: List<Size> = [n / 16, n / 4 % 4, n % 4]
    is_wanted = wishes.all(wish => match wish {
      :fix(runner, leg) => lineup[leg] == runner
      :bar(runner, leg) => lineup[leg] != runner
    })

    paper_time_ms = times_ms[0][lineup[0]] + times_ms[1][lineup[1]] + times_ms[2][lineup[2]]
    if is_wanted and Set.of(lineup).size == 3 { picks.push(Pick { lineup, paper_time_ms }) }
  }

  conditions = wishes.map(wish => match wish {
    :fix(runner, leg) => Condition.fixed(runner, leg)
    :bar(runner, leg) => Condition.barred(runner, leg)
  })

  if picks.is_empty() {
    expect shortlist(legs, squad, count, conditions) fails :no_possible_lineup(_)
  } else {
    expect shortlist(legs, squad, count, conditions)
      == picks.sorted_by(pick => pick.paper_time_ms).first_items(count)
  }
}
