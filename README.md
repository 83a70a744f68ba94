# Passing the Sash
This library helps a coach to try out lineups for an ekiden, a long-distance road relay whose runners pass a cloth sash. You call it from Rust with your runners, hills, wind and cutoffs. It decides, second by second, when each runner shelters in a pack, chases or drops back, and it returns the splits, the exchanges and the standings. It can also shortlist the best lineups from a squad, and compare them over many days of varied form and wind.

## The race in brief
- A **leg** is one runner's part of the course. It's made of stretches of road, each with one slope and one wind. A team's **lineup** has one runner for each leg, and each hands the sash to the next at an exchange.
- A **cutoff start** keeps the race moving. If the sash hasn't reached an exchange by its cutoff, the waiting runner is sent off without it. The team's time is still the sum of its runners' times, so a team can cross the line first and lose. The **standings** go by those times, and not by the order on the road.
- A runner has a pace that they can hold for ever on a flat road in still air, and the work that this takes is their **steady effort**. Anything harder comes out of their **reserve**, which is about how many metres they can gain that way in a leg. A reserve of 200 to 400 m is usual.

## Try it
You need `stet` and `cargo`. Build the crate, and then run the coach's program, which has an invented roster and course:

    stet release --lib rust sash.stet -o dist/rust
    cd hosts/rust
    cargo run                                 # races the roster's first five
    cargo run -- Fujita Hara Ito Aoki Endo    # races that lineup
    cargo run -- --best                       # shortlists ten lineups, and tries them over 100 days

In the first race Aoki hangs on to the leaders until the reserve is gone. Shiokaze is sent off early twice, and crosses the line fifth but places sixth.

## Run a race
To use the library in your own program, add `stet_sash = { path = "dist/rust" }` to its dependencies. Teams and legs are known by their positions in your lists, from 0. You can run this example from hosts/rust with `cargo run --example race`.

```rust
use stet_sash::{run_race, Cutoff, Leg, Runner, Stretch, Team};

fn main() -> Result<(), Box<dyn std::error::Error>> {
    // The second leg's runners wait no more than a minute after the leader has come in.
    let seafront = Stretch { length_m: 10_000, grade_m_per_km: 0, headwind_mm_per_s: 3_000 };
    let climb = Stretch { length_m: 5_000, grade_m_per_km: 40, headwind_mm_per_s: 0 };
    let legs = [
        Leg { stretches: vec![seafront], cutoff: None },
        Leg { stretches: vec![climb], cutoff: Some(Cutoff::BehindLeaderMs(60_000)) },
    ];

    // A runner has a pace in milliseconds a kilometre, and a reserve in metres.
    let team = |paces: [i64; 2]| Team {
        lineup: paces.map(|pace| Runner::with_defaults(pace, 250)).to_vec(),
    };
    let results = run_race(&legs, &[team([180_000, 195_000]), team([205_000, 178_000])])?;

    let last = &results[1];
    for standing in &last.standings {
        let team = standing.team;
        println!("{}. team {team} in {} ms", standing.place, standing.time_ms);
        println!("   place on the road: {}", standing.road_place);

        let legs_s: Vec<_> =
            results.iter().map(|leg| leg.official_times[team].leg_time_s).collect();
        println!("   official time: {} s, from {legs_s:?}", last.official_times[team].team_time_s);
    }
    Ok(())
}
```

It prints:

```text
1. team 0 in 2939155 ms
   place on the road: 2
   official time: 2940 s, from [1869, 1071]
2. team 1 in 3093894 ms
   place on the road: 1
   official time: 3094 s, from [2119, 975]
```

Team 1 was sent off early, so it crosses the line first and loses. `run_race` returns a result for each leg, with four parts:
- `exchanges` says when each team's sash arrived, when its runner left, and whether the sash was passed.
- `runs` has each team's start, finish and leg time, and a split for each kilometre. It also has the runner's **spells**, each of which is a time spent on one move, such as sheltering or chasing.
- `standings` has each team's time and place so far, beside its place on the road.
- `official_times` has each team's leg time and time so far in whole seconds. All other times are in milliseconds.

A team's official time is its exact time rounded up: 3:09.001 becomes 3:10, and 3:09.000 stays 3:09. An official leg time is what the leg adds to that, so it's the runner's time rounded up, **or rounded down where the legs would otherwise come to too much**. Two legs of 200.4 s show 201 and 200, for a team time of 401. Places go by the exact times, so two teams can have the same official time and different places.

A race that can't be run, such as one with a lineup of the wrong size, fails with a `Problem`. A number outside its range is rejected as `InvalidArgument`. `cargo doc` shows every field and range.

## Choose a lineup
**Compare lineups by a trial with spreads, and not by one race.** A runner who just misses a pack may never get back, so one race can turn by minutes on the order of entry or on a fraction of a second. A **trial** averages that out by racing each lineup on the same many days. A **spread** is the most that a runner's pace or a leg's wind can be off on one of those days, and only a trial's days use it.

`shortlist` finds the lineups that are best on paper, `run_trial` compares them, and `replay` gives the race for any lineup and day. Here a lineup is a position in your squad for each leg. You can run this example with `cargo run --example lineups`.

```rust
use stet_sash::{replay, run_race, run_trial, shortlist};
use stet_sash::{Condition, Cutoff, Leg, Runner, Stretch, Team, Trial};

fn main() -> Result<(), Box<dyn std::error::Error>> {
    let leg = |length_m, cutoff| Leg { stretches: vec![Stretch::with_defaults(length_m)], cutoff };
    let legs = vec![leg(3_000, None), leg(5_000, Some(Cutoff::BehindLeaderMs(20_000)))];

    // On any day, a runner may be up to 4 seconds a kilometre faster or slower than usual.
    let runner = |pace| Runner { form_spread_ms_per_km: 4_000, ..Runner::with_defaults(pace, 250) };
    let squad = [180_000, 183_000, 186_000, 190_000].map(runner).to_vec();
    let rivals = vec![Team { lineup: vec![runner(182_000), runner(183_000)] }];

    // The five best on paper that keep the first runner off the long leg.
    let picks = shortlist(&legs, &squad, 5, &[Condition::Barred { runner: 0, leg: 1 }])?;
    let lineups: Vec<_> = picks.iter().map(|pick| pick.lineup.clone()).collect();

    let trial = Trial {
        legs,
        squad,
        rivals,
        days: 100,
        seed: 7,
        target_place: 1,
        wind_spread_mm_per_s: 1_500,
    };
    let reports = run_trial(&trial, &lineups)?;
    for r in &reports {
        let paper_ms = picks[r.index].paper_time_ms;
        println!("{:?}: {paper_ms} ms on paper, and won {} days", r.lineup, r.days_on_target);
    }

    // Any day can be raced again in full. Your team is team 0.
    let race = replay(&trial, &reports[0].lineup, 0)?;
    let results = run_race(&race.legs, &race.teams)?;
    let own = results[1].standings.iter().find(|standing| standing.team == 0).unwrap();
    let day = &reports[0].days[0];
    println!("day 0 in the trial:  place {} in {} ms", day.place, day.time_ms);
    println!("day 0 in its replay: place {} in {} ms", own.place, own.time_ms);
    Ok(())
}
```

It prints:

```text
[0, 1]: 1377137 ms on paper, and won 55 days
[2, 1]: 1393572 ms on paper, and won 50 days
[0, 2]: 1391255 ms on paper, and won 24 days
[1, 2]: 1399549 ms on paper, and won 24 days
[3, 1]: 1404481 ms on paper, and won 16 days
day 0 in the trial:  place 1 in 1336439 ms
day 0 in its replay: place 1 in 1336439 ms
```

A paper time is the sum of the runners' times, each racing their leg alone. `Condition::Fixed` puts a runner on a leg, and `Condition::Barred` keeps them off one.

A lineup is on target on a day if it takes the target place or a better one. The reports are ranked by most days on target, then least total time, and then your order. Each has the lineup's time and place on every day, and its mean time. It also counts the days in each place, sent off at each exchange, with its own sash, and faster or slower than the top lineup.

A squad can have up to 20 runners, a shortlist or a trial 1 to 100 lineups, and a trial 1 to 1,000 days. A request that can't be met fails with a `Refusal`, which says what's wrong and where.

## How long it takes
These times were measured on one core, and a slower machine has taken twice as long.

| The job | Its time |
|-|-|
| A race of 21 teams over ten 21 km legs | 0.25 s |
| A shortlist of 100 from 20 runners, for those legs | 0.2 s |
| The coach's `--best`, which runs a thousand races | 22 s |

A trial runs one whole race for each lineup and day, one after another, so the largest takes as long as 100,000 races.

## How runners race
- A lone runner spreads their reserve over the leg. They keep some for a **kick** in the last 400 m, but no more than that can spend. Half of what an easier effort saves comes back, until the reserve is full.
- A runner has **shelter** from 0.5 to 3 m behind another, which cuts the drag of the air by 60%. That's worth about 5 seconds a kilometre on a still day, and more in a headwind. A runner goes past anyone who's so slow that shelter wouldn't win the time back, and sits behind the nearest who isn't, if they can afford the pace.
- A runner **chases** someone from 3 to 100 m ahead, if they can afford both to get there and to stay.
- **Temperament** sets the risk. A patient runner drops back as soon as a pack costs more than planned, and a balanced one overspends a little. A bold one hangs on until the reserve is empty, and then **blows up**: they finish the leg with no reserve, at 93% of their steady effort. A bold runner who is given no reserve races as a balanced one.
- A runner needs a clear reason to **change their mind**, so a run has few spells: never over 30 in the coach's race, whatever his lineup. A road whose slope changes every few metres can give many more, and so, rarely, can a tailwind that makes shelter worth nothing.

The numbers are plausible, but they aren't fitted to real races.

## What's proved
Stet's prover has checked these promises for every input:
1. **A team's time is exactly the sum of its runners' leg times,** even after a cutoff start, and the standings go by it. Official times add up too, and each is less than a second from the exact one.
2. **A runner starts only on receiving the sash or at the cutoff,** whichever comes first. The first runners start at the gun.
3. **Nobody gains shelter without another team's runner close ahead,** and nobody spends more reserve than they have.
4. **A shortlist leaves out no better lineup,** by the paper times that the library works out. It's in order, uses no runner twice in a lineup, and keeps your conditions.
5. **A trial is fair.** On each day all lineups meet the same winds and rivals, and a runner has the same form on any leg. Every figure and the ranking are true of the races that you can replay.

These are proved too, and `stet prove --list-claims` gives the exact words:
- The exchanges, splits, spells and places are a true account of your runners on your road. Every metre takes the effort of its own hill and wind, and the reserve pays exactly for any effort above the steady one. Only a bold runner who was given a reserve blows up, and anyone who hasn't is shown as kicking from 400 m out.
- A replay changes only paces and winds, each within its spread. Each change depends only on the seed, the day, its own spread and whose it is, so adding days, or a leg or a rival at the end, changes no other.
- A race, a shortlist and a trial always end. A call is refused just when it breaks a limit or a rule, or the conditions leave no lineup, and a race's `Problem` is true.
- A runner decides to chase only someone from 3 to 100 m ahead. Give or take about 3 cm a second, they decide to follow only at a speed that's within their temperament's limit, and that would take at least 99.5% of their steady effort in the open. That's proved of each decision, but not of the results that report it.

The proofs say nothing about a call that panics. Every call checks for overflow and bad indexes as it runs, and none can use anything but its arguments.

## What's only tested
- The figures for what a pace, a hill or a wind costs, and for what shelter saves, are only tested. The proofs take them from the code, so wrong ones would pass.
- So are the rest of the tactics, and the limit of 30 spells. The proofs would pass a runner who dawdled, blew up too soon, or was denied shelter while close behind.
- Two bounds are tested for paces of 160 to 260 seconds a kilometre, reserves of up to 400 m, slopes of up to 6.5% and winds of up to 8 m/s:
  - When two runners share a flat leg of 3 to 21 km in a steady wind, the one who's faster alone takes at most 0.5% longer than alone, unless they're bold.
  - On a leg of 1 to 21 km with one slope and one wind, a lone runner finishes with under 10 m of reserve, or within half a second of running all the way at the limit, which is 115% of their steady effort.
- Who moves when, and who goes in front, is compared with a plain model on generated races.
- It's only tested that a paper time is what the runners would run alone, that a race and a paper time ignore spreads, and that form and wind vary evenly, independently and with the seed.
- It's also only tested that no call panics, that a race repeats exactly, which reason a refusal gives, and that the coach's program works.

## Where things are
| Path | What it has |
|-|-|
| sash.stet | `run_race` and its claims. The crate is built from this file |
| race/ | The inputs (entries, course, runner), the physics (effort, path, shelter, reserve), the decisions (pacing, tactics), a leg (stride, racer, leg, timing) and the relay (exchange, standings, official, results) |
| selection/ | The shortlist (shortlist, search), the trial (trial, days, draws), and what both refuse (limits, checks, refusal) |
| hosts/rust/ | The coach's program, the two examples above, and the tests in Rust |
| NOTES.md | The rules that must always hold, and the finer ones that this page leaves out |
| AGENTS.md | How to change and check the library, and where its claims and tests are |
