# Passing the Sash
A library, called from Rust, that runs an ekiden: a long-distance road relay whose runners pass a cloth sash. You supply the runners, hills, wind and cutoffs. It decides, second by second, when each runner shelters in a pack, chases or drops back, and returns the splits, the exchanges, the true standings and the official times. It also helps a coach choose a lineup: it shortlists the best from a squad on paper, and tries them over many days of varied form and wind.

## Try it
Build the crate, and run the coach's program in hosts/rust:

    stet release --lib rust sash.stet -o dist/rust
    cd hosts/rust
    cargo run                                 # races the roster's first five
    cargo run -- Fujita Hara Ito Aoki Endo    # races that lineup
    cargo run -- --best                       # shortlists ten lineups, and tries them over 100 days

In the first race Aoki hangs on to the leaders too long and blows up, and Shiokaze, sent off early twice, crosses the line fifth but places sixth. Each race ends with its official sheet. `--best` runs a thousand races, which takes about half a minute.

## Call it
Add `stet_sash = { path = "dist/rust" }` to your dependencies. `run_race` runs one race.

```rust
use stet_sash::{run_race, Cutoff, Leg, Runner, Stretch, Team};

fn main() -> Result<(), Box<dyn std::error::Error>> {
    let seafront = Stretch { length_m: 10_000, grade_m_per_km: 0, headwind_mm_per_s: 3_000 };
    let climb = Stretch { length_m: 5_000, grade_m_per_km: 40, headwind_mm_per_s: 0 };
    let legs = [
        Leg { stretches: vec![seafront], cutoff: None },
        Leg { stretches: vec![climb], cutoff: Some(Cutoff::BehindLeaderMs(60_000)) },
    ];

    // A runner has a pace in milliseconds a kilometre, and a reserve in metres.
    let team = |paces: [i64; 2]| Team {
        lineup: paces.map(|pace| Runner::with_defaults(pace, 250)).to_vec(),
    };
    let results = run_race(&legs, &[team([180_000, 195_000]), team([205_000, 178_000])])?;

    // The second team crosses the line first, and loses.
    for s in &results[1].standings {
        println!("{}. team {}: {} ms, {} on the road", s.place, s.team, s.time_ms, s.road_place);
    }
    Ok(())
}
```

Teams and legs are known by their positions in your lists, from 0. Each leg's result has:
- `exchanges`: when each team's sash arrived, when its runner left, and whether the sash was passed.
- `runs`: each team's start, finish and leg time, a split for each kilometre, and the spells of sheltering, chasing and so on.
- `standings`: each team's true time and place so far, beside its place on the road.
- `official_times`: each team's leg time and time so far, in whole seconds.

A race that can't be run, such as one with a lineup of the wrong size, fails with a `Problem`. A number outside its range is rejected as `InvalidArgument`. `cargo doc` shows every field and range. A race of 21 teams over ten 21 km legs takes about 0.2 seconds.

## Get the official times
Every result of `run_race` has them, so a trial's replay does too. This prints a sheet for the race above:

```rust
let last = results.last().unwrap();
for s in &last.standings {
    let legs_s: Vec<_> = results.iter().map(|leg| leg.official_times[s.team].leg_time_s).collect();
    let team_s = last.official_times[s.team].team_time_s;
    println!("{}. team {}: {legs_s:?}, {team_s} s", s.place, s.team);
}
```

- `team_time_s` is the team's time so far, with any fraction of a second rounded up: 3:09.001 becomes 3:10, and 3:09.000 stays 3:09.
- `leg_time_s` is what the leg adds to that, so a row always adds up. It's the runner's time rounded up, **or rounded down where the row would otherwise come to too much**. Two legs of 200.4 s show 201 and 200, for a team time of 401.

Places and the order of the standings go by the exact times, so two teams can have the same official time and different places. All other times are in milliseconds.

## Choose a lineup
`shortlist` finds the lineups that are best on paper, `run_trial` races them over many days, and `replay` gives the race for any lineup and day. A lineup has a squad position for each leg.

```rust
use stet_sash::{replay, run_race, run_trial, shortlist};
use stet_sash::{Condition, Cutoff, Leg, Runner, Stretch, Team, Trial};

fn main() -> Result<(), Box<dyn std::error::Error>> {
    let leg = |length_m, cutoff| Leg { stretches: vec![Stretch::with_defaults(length_m)], cutoff };
    let legs = vec![leg(3_000, None), leg(5_000, Some(Cutoff::BehindLeaderMs(20_000)))];

    // On any day, a runner may be up to 4 seconds a kilometre faster or slower than usual.
    let runner = |pace| Runner { form_spread_ms_per_km: 4_000, ..Runner::with_defaults(pace, 250) };
    let squad = [180_000, 183_000, 186_000, 190_000].map(runner).to_vec();
    let rivals = vec![Team { lineup: vec![runner(182_000), runner(183_000)] }];

    // The five best on paper that keep the first runner off the long leg.
    let picks = shortlist(&legs, &squad, 5, &[Condition::Barred { runner: 0, leg: 1 }])?;
    let lineups: Vec<_> = picks.iter().map(|pick| pick.lineup.clone()).collect();

    let trial = Trial {
        legs,
        squad,
        rivals,
        days: 100,
        seed: 7,
        target_place: 1,
        wind_spread_mm_per_s: 1_500,
    };
    let reports = run_trial(&trial, &lineups)?;
    for r in &reports {
        let paper_ms = picks[r.index].paper_time_ms;
        println!("{:?}: {paper_ms} ms on paper, and won {} days", r.lineup, r.days_on_target);
    }

    // Watch the top lineup's first day in full.
    let race = replay(&trial, &reports[0].lineup, 0)?;
    println!("{:#?}", run_race(&race.legs, &race.teams)?);
    Ok(())
}
```

**Compare lineups by a trial with spreads, and not by one race.** A runner who just misses a pack may never get back, so one race can turn by minutes on the order of entry or on a fraction of a second. Many days of varied form and wind average that out.

A paper time is the sum of the runners' times, each racing their leg alone. `Condition::Fixed` puts a runner on a leg, and `Condition::Barred` keeps them off one.

The reports are ranked by most days on target, then least total time, then your order. Each has:
- `days`: the lineup's true time and place on each day.
- `mean_time_ms`, `days_in_place` and `days_on_target`.
- `days_sent_off` at each exchange, and `days_with_own_sash`.
- `days_faster_than_top` and `days_slower_than_top`.

A squad has up to 20 runners, a shortlist or a trial up to 100 lineups, and a trial up to 1,000 days. A request that can't be met fails with a `Refusal`, which says what's wrong and where. Only a trial's days use the spreads.

A shortlist of 100 from 20 runners, for ten 21 km legs, takes under a second. A trial runs one whole race for each lineup and day, one after another, so the largest takes as long as 100,000 races.

## How runners race
- A runner can hold their pace for ever. Anything harder comes out of the **reserve**, which a lone runner spreads over the leg, keeping some for a kick in the last 400 m, but no more than that can spend.
- **Shelter** cuts the drag of the air by 60%. That's worth about 5 seconds a kilometre on a still day, and more in a headwind. A runner goes past anyone who's so slow that shelter wouldn't win the time back, and sits behind the nearest who isn't, if they can afford the pace.
- A runner **chases** someone up to 100 m ahead, if they can afford both to get there and to stay.
- **Temperament** sets the risk. A patient runner drops back as soon as a pack costs more than planned, and a balanced one overspends a little. A bold one hangs on until the reserve is empty, and then **blows up** for the rest of the leg. A bold runner who is given no reserve races as a balanced one.
- A runner needs a clear reason to **change their mind**, so a run has few spells: never over 30 in the coach's race, whatever his lineup. A road whose slope changes every few metres can give many more, and so, rarely, can a tailwind that makes shelter worth nothing.

The numbers are plausible, but they aren't fitted to real races.

## What's proved
The proofs say nothing about a call that panics, and it's only tested that none does. Every call checks the ranges of its inputs, and checks for overflow and bad indexes as it runs. No call can use a clock, outside randomness or anything else but its arguments.

### A race
`run_race` always ends. It fails with a `Problem` just when there are no teams or no legs, a leg has no road, the first leg has a cutoff, or a lineup is the wrong size, and the reason that it gives is true.

After each leg of a race:
- A team's time is exactly the sum of its runners' leg times, each of which is the finish less the start, and is more than zero. Even after a cutoff start, a team's time is never less than the race clock showed as it arrived.
- A team's official time is its exact time rounded up to a whole second, and is exactly the sum of its official leg times. Each of those is less than a second above or below the runner's exact time.
- The first runners started at the gun. Every other started on receiving the sash or at the cutoff, whichever came first, and the exchanges say which. A team has its own sash until its first cutoff start.
- The standings list each team once, in order of time and then of entry. A team is placed behind just those that were faster, and on the road behind just those that arrived sooner.

A leg is run in steps of up to a second, called strides. The results agree with a race in which your runners ran your stretches, in order, by these rules:
- Each runner goes from the start to the line, and every stride begins when and where the last one ended.
- A stride has shelter only if another team's runner on that leg is from 0.5 to 3 m ahead for the whole of it.
- A runner's reserve starts full, and is never overdrawn or overfull. It pays exactly for any effort above their steady one, which is the effort of their own pace on a flat, still road. Half of what an easier effort saves comes back.
- Every metre takes the effort of its own stretch's hill and wind, in open air unless the runner has shelter.
- Only a bold runner blows up, and never one who was given no reserve. From then on they have no reserve, and run at 93% of their steady effort.
- Anyone who hasn't blown up is shown as kicking in just those strides that begin 400 m or less from the line.
- There's a split at each kilometre and at the line, with its time rounded up to the millisecond. It shows the move, shelter and reserve of the stride that passed the mark. There's a spell for each change of move, and `sheltered_ms` is the time in shelter up to the line.

Three more rules are proved of each decision, but not of the results that report it:
- A runner chases only if someone is from 3 to 100 m ahead.
- A follower's speed, give or take 3 cm a second, is one that they could hold in shelter within a limit. That's their planned effort if they're patient, and a little more if they're balanced. If they're bold and were given a reserve, it's 115% of their steady effort.
- A follower's speed, give or take about 3 cm a second, would take at least 99.5% of their steady effort in the open.

**Only tested:**
- How much effort a pace, a hill or a wind takes, and how much shelter saves. The proofs take those figures from the code, so wrong ones would pass.
- The rest of the tactics: what effort a runner plans, when they follow, pass or chase, that a kick spends the last of the reserve, and that a bold runner blows up no sooner than they must. A runner who dawdled alone would pass the proofs.
- Two bounds, for paces of 160 to 260 seconds a kilometre, reserves of up to 400 m, slopes of up to 6.5% and winds of up to 8 m/s:
  - When two runners share a flat leg of 3 to 21 km in a steady wind, the one who's faster alone takes at most 0.5% longer than alone, unless they're bold.
  - On a leg of 1 to 21 km with one slope and one wind, a lone runner finishes with under 10 m of reserve, or within half a second of running at the limit of 115% all the way.
- That the coach's race has no run of over 30 spells, and that a bold runner with no reserve races exactly as a balanced one.
- That a runner who's close behind does get shelter, from the nearest; who goes in front; and that strides end on the clock's whole seconds.
- That a race repeats exactly, and the coach's program in Rust.

The tests compare generated races, with legs of up to five stretches and 6.4 km, with a plain model of who moves when and how they're timed.

### A shortlist and a trial
`shortlist` and `run_trial` always end. They and `replay` are refused just when the request breaks a limit or a rule, or the conditions leave no lineup.

In every shortlist:
- Each lineup fills every leg from the squad, uses no runner twice, and keeps your conditions.
- Each paper time is the sum of the times that the library worked out for its runners on their legs. That those are the times they'd run alone is only tested.
- The lineups are in order of paper time, and then of squad position. None is listed twice, and there are no more than you asked for.
- A lineup that keeps your conditions is left out only if the list is full, and all that are on it come before that one.

In every trial:
- There's one report for each lineup. Each of its days has the time, the true place, the cutoff starts and the sash that `run_race` gives for that lineup's replay. So those don't depend on which other lineups are tried.
- The mean and all the counts are true of those days. The reports are ranked by most days on target, then least total time, then your order.
- A replay has your course, your lineup and then your rivals. Only the paces and the winds differ, each by no more than its spread, and a leg's wind changes by the same amount on all of its stretches.
- On any day, all lineups meet the same winds and rivals, and a runner has the same form on any leg. Changing the number of days or the target changes none of that.
- A draw of form or wind depends only on the seed, the day, its own spread and whose it is. So a leg or a rival that's added at the end changes no other draw.

**Only tested:**
- That form and wind vary at all, that they vary evenly and independently, and that they change with the seed. It's proved only that each day and owner of a draw has a different stream number.
- That a single race and a paper time ignore spreads.
- Which reason a refusal gives, and how long a call takes.

## Where things are
| Path | What it has |
|-|-|
| sash.stet | `run_race`, and the claims about a whole race |
| race/ | The inputs (course, runner), the physics (effort, path, shelter, reserve), the decisions (tactics), a leg (stride, racer, leg, timing) and the relay (exchange, standings, official) |
| race/rules.stet, race/account.stet | What the proofs mean by a fair leg, and by a true account of it |
| selection/ | The shortlist (shortlist, search), the trial (days, trial), and what both refuse (refusal) |
| selection/rules.stet, selection/search_proof.stet | What the proofs mean by a good request, and why the search misses no better lineup |
| hosts/rust/ | The coach's program, and the tests in Rust, which test/hosts.sh runs |
| slow/lineups.sh | A test of all 6,720 of the coach's lineups, which takes too long for the gate |
