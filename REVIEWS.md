# Reviews

## 2027-01-09, at b08c707
One small bug, in a trial's draws. Nothing that was tried panicked, or broke a rule of SPEC.md. Below, a runner is balanced, with ordinary skills, and a road is flat and still, unless it says otherwise.

### The bug: a rival's form changes with the number of legs
- **Input.** A trial with seed 7, one day, target place 1 and no wind spread. It has a squad of three and two rivals, and every runner has a pace of 180,000, a reserve of 250 and a form spread of 5,000. Replay day 0 with two legs of 1,000 m and the lineup `[0, 1]`. Then add a third such leg at the end, with a third runner for each rival, and replay `[0, 1, 2]`.
- **Right answer.** Every pace on the first two legs stays as it was. NOTES.md says that a draw "depends only on the seed, the day, its own spread and whose it is: a squad position, a rival's position and leg, or a leg".
- **What it did.** The squad and the first rival kept their paces, but the second rival's went from 178,473 and 183,194 to 183,194 and 182,073. So the first leg is a different race, and the coach's team is second after it where it was third. This hurts only a coach who compares courses with different numbers of legs under one seed.

### For the owner to decide
README.md or NOTES.md allows each of these, but a coach could be misled by them. The worst is first.

1. **Official leg times are often rounded down, and can put two runners in the wrong order.** This is the open question in NOTES.md. The ticket says that any fraction is rounded up, but over the coach's 6,720 lineups 43% of the leg times are rounded down, so they'd differ from a published sheet's. On 252 of those sheets a faster runner shows the slower time. With `Kato Hara Mori Noda Aoki`, Kitaura runs the Pass in 33:54.448 and shows 33:55, while Midorino runs it in 33:54.743 and shows 33:54.
2. **In a headwind, a runner can sit behind a slower one for most of a leg, and lose by it.** The first leg is 1,000 m, and the second is 20,000 m into a wind of 5,000. Team A's paces are 181,000 and 180,000, and team B's are 180,000 and 184,000. The first runners have no reserve, and the second runners have 50 m. A's second runner shelters for 14 km, takes 54 s longer than alone, and A loses by 3.7 s. With no reserves they shelter until the kick, and take 84 s longer than alone. With reserves of 280 m they lose nothing in that wind, but lose 32 s in a wind of 8,000 behind a runner of 185,000.
3. **A runner can change their mind every second, which buries the story of the leg.** With `Hara Mori Fujita Endo Aoki`, the coach's program prints 86 spells for Endo, who switches between "chasing" and "own pace" every 6 m or so on an even slope. On roads with a new slope every 5 to 10 m, one run had 1,597 spells.
4. **A bold runner with no reserve can blow up at the gun.** On 10,000 m, a bold runner of 180,000 starts beside one of 178,000, and neither has a reserve. The bold one is spent from 0 m, and takes 124 s longer than alone. With 1 m of reserve they take 19 s less than alone.

### What was tried
All of it went through the released crate, from a Rust caller that isn't committed.
- 40,000 races at the ends of every range, with 1 m stretches and with cutoffs of 0, 2^60 and out of order. None panicked, and those that were run twice repeated exactly.
- 4,000 lone runs, changing one thing at a time. A better pace, reserve, skill or wind never cost more than 1 ms, and cutting the stretches in two changed nothing.
- 5,000 legs with up to 21 realistic runners, each compared with their time alone. No patient or balanced runner lost more than 0.2%, though one balanced runner, on very short hills, was down to under 1 m of reserve with 3 km to go.
- 1,500 shortlists, with ties and clashing conditions, against a list of every lineup. All agreed.
- Draws under neighbouring and extreme seeds, huge and negative arguments, and the same trial from eight threads at once.
- README.md's examples, all of the coach's lineups, `--best`, bad names and a full disk.
- Size. 21 teams over ten 21 km legs take 0.2 s, or 0.7 s in 1 m stretches. 1,000 teams take 18 s, or 83 s if all their runners are identical.
