# Notes

## Open questions
None.

## Rules that must always hold
1. A team's time is exactly the sum of its runners' leg times, even after a cutoff start. Official times add up in the same way, and each is less than a second from the exact time.
2. A runner starts only on receiving the sash or at the cutoff, whichever comes first. The first runners start at the gun.
3. Nobody gains shelter without another runner close ahead.
4. Nobody spends more reserve than they have, or holds more than they started with. A runner who was given none never blows up.
5. The standings list every team once and go by true time, whatever the order on the road.
6. Every runner finishes, and the same lineups always give the same race.
7. No shortlist uses a runner twice in a lineup, breaks the coach's conditions, or leaves out a better lineup.
8. In a trial, every lineup meets the same days. Its times and places never depend on which others are tried, or in what order.
9. Every figure of a trial is true of the races that the coach can replay, by true standings.
10. A draw of form or wind depends only on the seed, the day, its own spread and whose it is: a squad position's, a rival's on one leg, or a leg's. No two draws are tied to each other on any of a trial's days.

## Other rules
### Exchanges and results
- A cutoff is a time on the race clock, or a gap behind the first runner to reach that exchange on the road, who may not lead the standings. The first leg can't have one. A sash that arrives at the very moment of the cutoff counts as passed.
- A cutoff is obeyed as it's given, even if it's before every arrival or before an earlier leg's cutoff. So a later leg can start before an earlier one.
- A runner whose teammate was sent off still finishes the leg. The team carries a spare sash from then on.
- Teams with equal times share a place, and the next place is skipped. They're listed in their order of entry. A dead heat shares a place on the road.
- Times are whole milliseconds, rounded up at each mark. A pace is rounded to the nearest millimetre a second. A spell's `from_m` and a split's `reserve_mm` are rounded down.
- A split's move is what the runner means to do, and its `sheltered_by` is what they get, so either can show shelter without the other.
- Runners with the same exact time can be a second apart officially, a slightly faster one can show the slower time, and a later leg that takes under a second can show 0.
- The coach's program ends a race with the official sheet, in the order of the final standings.

### On the road
- Runners decide once a second, on the race clock's whole seconds. They keep one speed for each second, even where it spans several stretches. The last stretch goes on past the line.
- Shelter comes from the nearest runner who is close ahead for the whole second. So one who starts partway through a second has none until the next. One who finishes runs through the line until that second ends, and shelters others until then.
- Runners on different legs never shelter one another, and the road is wide enough for anyone to pass.
- Of runners who start level, the one with the faster pace goes in front. If their paces are equal, the team that was entered first does.
- A tailwind can cancel the drag of the air, but doesn't push. A descent steeper than 15% helps less and less.

### Tactics
- Nobody plans more than 115% of their steady effort, however much reserve they have, so some may be left at the line. A follower who is closing a gap, or isn't yet in shelter, can pay more than planned.
- Runners look only at the nearest runner who isn't too slow. So a faster runner who comes past can shake someone out of a pack, or tempt a bold one into blowing up.
- A slower runner is worth following only if a third of the shelter makes up for it, and the lost ground can be won back. So nobody takes up a pace below their steady effort, and a runner who has more reserve than they can spend goes past anyone slower.
- A runner stays with the one whom they're following or chasing until that pace is a further 0.4% of their steady effort too slow. One who is dropping back needs 1% to spare before they rejoin or chase.
- A follower slows for a hill or a headwind on reaching it, and not when the runner in front does. So a pack bunches on a climb, and stretches on a descent.
- A runner who is kicking takes no notice of a pack. A follower who has saved more than the kick can spend pulls out before it, if the pack is too slow to use the rest.

### A shortlist and a trial
- A shortlist has every possible lineup if there are fewer than were asked for. Ties go by squad position on the first leg, then the second, and so on.
- A condition may be repeated. If the conditions leave no lineup, the refusal names the first leg that can't be filled along with those before it.
- A trial races each lineup separately, entered first. The same lineup may be given twice, but no runner twice in one. The target place may be lower than last, and a shared place meets it.
- A draw is a whole number, taken evenly from minus to plus its spread. A leg has one draw for the wind, which is added to all of its stretches.
- A mean time is rounded to the nearest millisecond, halves up. A day on which a lineup has the same time as the top one counts as neither faster nor slower.
- A shortlist and a trial both refuse a spread that's negative or could take a pace or a wind out of its range, even for a runner who is in no lineup. A single race accepts any.
- A replay can be of any lineup from the squad, tried or not, on any of the trial's days, which count from 0.
