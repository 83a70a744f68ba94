# Notes

## Open questions
- **Is a cutoff a time on the race clock, or a gap behind the leader?** The spec says "cutoff times", and real ekidens use both, so each exchange can have either.
- **What if the sash arrives at the very moment of the cutoff?** It counts as passed.
- **How are equal times ranked?** The teams share a place, and the next place is skipped. Some real races break the tie by the order at the finish, which the results also give.
- **How close is "close ahead"?** From half a metre to three metres.

## Rules that must always hold
1. A team's time is exactly the sum of its runners' leg times, even after a cutoff start.
2. A runner starts only on receiving the sash or at the cutoff, whichever comes first. The first runners start at the gun.
3. Nobody gains shelter without another runner close ahead.
4. Nobody spends more reserve than they have, or holds more than they started with.
5. The standings list every team once and go by true time, whatever the order on the road.
6. Every runner finishes, and the same lineups always give the same race.
