# Notes

## Open questions
- **Is a cutoff a time on the race clock, or a gap behind the leader?** The spec says "cutoff times", and real ekidens use both, so each exchange can have either.
- **What if the sash arrives at the very moment of the cutoff?** It counts as passed.
- **How are equal times ranked?** The teams share a place, and the next place is skipped. Some real races break the tie by the order at the finish, which the results also give.
- **How close is "close ahead"?** From half a metre to three metres.
- **Should a cutoff that nobody could meet be refused?** It's obeyed as it's given, even if it's before every arrival or before an earlier leg's cutoff. So seconds given for milliseconds send every team off early, and a later leg can start before an earlier one. The standings stay true.
- **Should the order of entry matter?** Of runners with equal paces who start level, the first entered goes in front. Among 21 identical runners over 10 km, the times differ by about 3 seconds. The alternative is a draw that the caller supplies.
- **Should runners stick to a decision?** They decide afresh each second, and look only at the nearest runner who isn't too slow. So a faster runner who comes past can shake someone out of a pack, or tempt a bold one into blowing up, and a leg of short hills can have hundreds of spells.

## Rules that must always hold
1. A team's time is exactly the sum of its runners' leg times, even after a cutoff start.
2. A runner starts only on receiving the sash or at the cutoff, whichever comes first. The first runners start at the gun.
3. Nobody gains shelter without another runner close ahead.
4. Nobody spends more reserve than they have, or holds more than they started with.
5. The standings list every team once and go by true time, whatever the order on the road.
6. Every runner finishes, and the same lineups always give the same race.

## Other rules
- A cutoff behind the leader counts from the first runner to reach that exchange on the road, who may not lead the standings.
- A runner whose teammate was sent off still finishes the leg. The team carries a spare sash from then on.
- Times are whole milliseconds, rounded up at each mark. A pace is rounded to the nearest millimetre a second. A spell's `from_m` and a split's `reserve_mm` are rounded down.
- Runners decide once a second, on the race clock's whole seconds. They keep one speed for each second, even where it spans several stretches. The last stretch goes on past the line.
- A runner who starts partway through a second has no shelter until the next. One who finishes runs through the line until that second ends, and shelters others until then.
- Runners on different legs never shelter one another, and the road is wide enough for anyone to pass.
- Of runners who start level, the one with the faster pace goes in front. If their paces are equal, the team that was entered first does.
- Teams with equal times are listed in their order of entry.
- A tailwind can cancel the drag of the air, but doesn't push. A descent steeper than 15% helps less and less.
- Running below the steady effort restores half of what it saves. A runner who has blown up loses what little was left, gets nothing back, and runs at 93% of their steady effort.
- A follower slows for a hill or a headwind on reaching it, and not when the runner in front does. So a pack bunches on a climb, and stretches on a descent.
- A runner who is kicking takes no notice of a pack. Nobody plans more than 115% of their steady effort, however much reserve they have, so some may be left at the line. A follower who is closing a gap, or isn't yet in shelter, can pay more than planned.
- A split's move is what the runner means to do, and its `sheltered_by` is what they get, so either can show shelter without the other.
