# Reviews

## 2027-01-09, at b08c707
One small bug, in a trial's draws. Nothing that was tried panicked, or broke a rule of SPEC.md. Below, a runner is balanced, with ordinary skills, and a road is flat and still, unless it says otherwise.

### The bug: a rival's form changes with the number of legs
- **Input.** A trial with seed 7, one day, target place 1 and no wind spread. It has a squad of three and two rivals, and every runner has a pace of 180,000, a reserve of 250 and a form spread of 5,000. Replay day 0 with two legs of 1,000 m and the lineup `[0, 1]`. Then add a third such leg at the end, with a third runner for each rival, and replay `[0, 1, 2]`.
- **Right answer.** Every pace on the first two legs stays as it was. NOTES.md says that a draw "depends only on the seed, the day, its own spread and whose it is: a squad position, a rival's position and leg, or a leg".
- **What it did.** The squad and the first rival kept their paces, but the second rival's went from 178,473 and 183,194 to 183,194 and 182,073. So the first leg is a different race, and the coach's team is second after it where it was third. This hurts only a coach who compares courses with different numbers of legs under one seed.

### For the owner to decide
README.md or NOTES.md allows each of these, but a coach could be misled by them. The worst is first.

1. **Official leg times are often rounded down, and can put two runners in the wrong order.** This is the open question in NOTES.md. The ticket says that any fraction is rounded up, but over the coach's 6,720 lineups 43% of the leg times are rounded down, so they'd differ from a published sheet's. On 252 of those sheets a faster runner shows the slower time. With `Kato Hara Mori Noda Aoki`, Kitaura runs the Pass in 33:54.448 and shows 33:55, while Midorino runs it in 33:54.743 and shows 33:54.
2. **In a headwind, a runner can sit behind a slower one for most of a leg, and lose by it.** The first leg is 1,000 m, and the second is 20,000 m into a wind of 5,000. Team A's paces are 181,000 and 180,000, and team B's are 180,000 and 184,000. The first runners have no reserve, and the second runners have 50 m. A's second runner shelters for 14 km, takes 54 s longer than alone, and A loses by 3.7 s. With no reserves they shelter until the kick, and take 84 s longer than alone. With reserves of 280 m they lose nothing in that wind, but lose 32 s in a wind of 8,000 behind a runner of 185,000.
3. **A runner can change their mind every second, which buries the story of the leg.** With `Hara Mori Fujita Endo Aoki`, the coach's program prints 86 spells for Endo, who switches between "chasing" and "own pace" every 6 m or so on an even slope. On roads with a new slope every 5 to 10 m, one run had 1,597 spells.
4. **A bold runner with no reserve can blow up at the gun.** On 10,000 m, a bold runner of 180,000 starts beside one of 178,000, and neither has a reserve. The bold one is spent from 0 m, and takes 124 s longer than alone. With 1 m of reserve they take 19 s less than alone.

### What was tried
All of it went through the released crate, from a Rust caller that isn't committed.
- 40,000 races at the ends of every range, with 1 m stretches and with cutoffs of 0, 2^60 and out of order. None panicked, and those that were run twice repeated exactly.
- 4,000 lone runs, changing one thing at a time. A better pace, reserve, skill or wind never cost more than 1 ms, and cutting the stretches in two changed nothing.
- 5,000 legs with up to 21 realistic runners, each compared with their time alone. No patient or balanced runner lost more than 0.2%, though one balanced runner, on very short hills, was down to under 1 m of reserve with 3 km to go.
- 1,500 shortlists, with ties and clashing conditions, against a list of every lineup. All agreed.
- Draws under neighbouring and extreme seeds, huge and negative arguments, and the same trial from eight threads at once.
- README.md's examples, all of the coach's lineups, `--best`, bad names and a full disk.
- Size. 21 teams over ten 21 km legs take 0.2 s, or 0.7 s in 1 m stretches. 1,000 teams take 18 s, or 83 s if all their runners are identical.

## 2027-01-09, a second review, at 7adf37f
No new bug. The code is as it was at the review above, so that one's bug and its four points still stand. The same defaults apply below.

### For the owner to decide
README.md or NOTES.md allows each of these. The worst is first.

1. **A single race can turn on things that mean nothing, by minutes.** A runner who just misses a pack may never get back to it, and nothing in the results says that it was close. Only a trial with spreads averages this out.
   - *The order of entry.* Entering the coach's team last instead of first changes its time for 2,516 of his 6,720 lineups, and its place for 228. `Hara Kato Fujita Mori Aoki` is fourth in 3:00:05.454 when entered first, and fifth in 3:03:40.830 when entered last. The first leg differs by 27 ms, and Kato then loses the pack on the second. Ties of pace at a level start go by entry, and paces in whole seconds often tie.
   - *The fraction of a second on the race clock.* Three teams have legs of 5 m and 10,000 m, and their second runners have paces of 178,000, 182,000 and 183,000, with reserves of 280. With first runners of 380,000, 500,000 and 620,000 and no reserve, they leave 0.6 s apart, and the third joins the pack and takes 29:00.257. With 300,000, 420,000 and 540,000 they all leave 0.4 s sooner, and the third never chases and takes 29:45.952. It's rare: of 3,000 such close exchanges, 6 moved someone by over 10 s.
   - *Getting slightly faster.* Taking 0.1 s a kilometre off all five runners makes 560 of the coach's lineups slower, 124 of them by over 10 s. `Fujita Hara Endo Noda Aoki` loses 2:20 and goes from third to fifth, because Aoki then blows up.
2. **On a short leg, a lone runner keeps back more reserve than the kick can spend.** README.md says that they keep "a little". On 3,000 m, a runner of 180,000 with a usual reserve of 400 m finishes with 96 m unspent, in 8:13.320. Running the whole leg at the 115% limit would take 7:56.115 and cost 418 m. On 1,000 m with 200 m, they finish with 89 m unspent, 4.4 s slower than a run at the limit, which costs only 139 m. So paper times undervalue a large reserve on legs of up to about 5 km. On 10 km almost none is left.

### What was tried
All of it went through the released crate, from a Rust caller that isn't committed. Nothing panicked.
- The figures that README.md and the doc comments give for climbing, descending and the reserve, and that `cargo doc` shows the ranges. All hold, though a reserve of 250 m gains about 214 m on a long leg.
- Level starts of 2, 21 and 60 identical runners, from 3 to 15 minutes a kilometre, in still air, headwind and tailwind. Nobody blew up. With no reserve they string out in order of entry, and the last of 21 at 180,000 loses 3.7 s.
- 40,000 legs with two to four runners, of club pace as well as elite, against their times alone. No patient or balanced runner lost more than 4.5 s.
- A lineup against an exact copy of itself, over 200 days. Each wins about half, so being entered first gave the coach no clear edge.
- Every pair of 440 draws, on the same day and one and two days apart, over 1,000 days and 30 seeds. They're as correlated as chance would make them, and no more.
- The Rust boundary. A bad number deep in an argument is named by its path. Memory stays flat over a million calls, refused ones included, and over 30,000 short-lived threads. A race and a shortlist run on a 32 KB stack.
- Size. 100,000 legs of 100 m take 2 s, and a leg of a million 1 m stretches takes 0.8 s. A shortlist of twenty 21 km legs in 1 m stretches takes 1.6 s, and refusing one with 100,000 conditions takes 1.4 s.
