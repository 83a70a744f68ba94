# Passing the Sash
A library, called from Rust, that runs an ekiden: a long-distance road relay whose runners pass a cloth sash. You supply the runners, hills, wind and cutoffs. It decides, second by second, when each runner shelters in a pack, chases or drops back, and returns the splits, the exchanges, the true standings and the official times. It also helps a coach choose a lineup: it shortlists the best from a squad on paper, and tries them over many days of varied form and wind.

## Try it
Build the crate, and run the coach's program in hosts/rust:

    stet release --lib rust sash.stet -o dist/rust
    cd hosts/rust
    cargo run                                 # races the roster's first five
    cargo run -- Fujita Hara Ito Aoki Endo    # races that lineup
    cargo run -- --best                       # shortlists ten lineups, and tries them over 100 days

In the first race Aoki hangs on to the leaders too long and blows up, and Shiokaze, sent off early twice, crosses the line fifth but places seventh. Each race ends with its official sheet. `--best` runs a thousand races, which takes about half a minute.

## Call it
Add `stet_sash = { path = "dist/rust" }` to your dependencies. `run_race` runs one race.

```rust
use stet_sash::{run_race, Cutoff, Leg, Runner, Stretch, Team};

fn main() -> Result<(), Box<dyn std::error::Error>> {
    let seafront = Stretch { length_m: 10_000, grade_m_per_km: 0, headwind_mm_per_s: 3_000 };
    let climb = Stretch { length_m: 5_000, grade_m_per_km: 40, headwind_mm_per_s: 0 };
    let legs = [
        Leg { stretches: vec![seafront], cutoff: None },
        Leg { stretches: vec![climb], cutoff: Some(Cutoff::BehindLeaderMs(60_000)) },
    ];

    // A runner has a pace in milliseconds a kilometre, and a reserve in metres.
    let team = |paces: [i64; 2]| Team {
        lineup: paces.map(|pace| Runner::with_defaults(pace, 250)).to_vec(),
    };
    let results = run_race(&legs, &[team([180_000, 195_000]), team([205_000, 178_000])])?;

    // The second team crosses the line first, and loses.
    for s in &results[1].standings {
        println!("{}. team {}: {} ms, {} on the road", s.place, s.team, s.time_ms, s.road_place);
    }
    Ok(())
}
```

Teams and legs are known by their positions in your lists, from 0. Each leg's result has:
- `exchanges`: when each team's sash arrived, when its runner left, and whether the sash was passed.
- `runs`: each team's start, finish and leg time, a split for each kilometre, and the spells of sheltering, chasing and so on.
- `standings`: each team's true time and place so far, beside its place on the road.
- `official_times`: each team's leg time and time so far, in whole seconds.

A race that can't be run, such as one with a lineup of the wrong size, fails with a `Problem`. A number outside its range is rejected as `InvalidArgument`. `cargo doc` shows every field and range. A race of 21 teams over ten 21 km legs takes about 0.2 seconds.

## Get the official times
Every result of `run_race` has them, so a trial's replay does too. This prints a sheet for the race above:

```rust
let last = results.last().unwrap();
for s in &last.standings {
    let legs_s: Vec<_> = results.iter().map(|leg| leg.official_times[s.team].leg_time_s).collect();
    let team_s = last.official_times[s.team].team_time_s;
    println!("{}. team {}: {legs_s:?}, {team_s} s", s.place, s.team);
}
```

- `team_time_s` is the team's time so far, with any fraction of a second rounded up: 3:09.001 becomes 3:10, and 3:09.000 stays 3:09.
- `leg_time_s` is what the leg adds to that, so a row always adds up. It's the runner's time rounded up, **or rounded down where the row would otherwise come to too much**. Two legs of 200.4 s show 201 and 200, for a team time of 401.

Places and the order of the standings go by the exact times, so two teams can have the same official time and different places. All other times are in milliseconds.

## Choose a lineup
`shortlist` finds the lineups that are best on paper, `run_trial` races them over many days, and `replay` gives the race for any lineup and day. A lineup has a squad position for each leg.

```rust
use stet_sash::{replay, run_race, run_trial, shortlist};
use stet_sash::{Condition, Cutoff, Leg, Runner, Stretch, Team, Trial};

fn main() -> Result<(), Box<dyn std::error::Error>> {
    let leg = |length_m, cutoff| Leg { stretches: vec![Stretch::with_defaults(length_m)], cutoff };
    let legs = vec![leg(3_000, None), leg(5_000, Some(Cutoff::BehindLeaderMs(20_000)))];

    // On any day, a runner may be up to 4 seconds a kilometre faster or slower than usual.
    let runner = |pace| Runner { form_spread_ms_per_km: 4_000, ..Runner::with_defaults(pace, 250) };
    let squad = [180_000, 183_000, 186_000, 190_000].map(runner).to_vec();
    let rivals = vec![Team { lineup: vec![runner(182_000), runner(183_000)] }];

    // The five best on paper that keep the first runner off the long leg.
    let picks = shortlist(&legs, &squad, 5, &[Condition::Barred { runner: 0, leg: 1 }])?;
    let lineups: Vec<_> = picks.iter().map(|pick| pick.lineup.clone()).collect();

    let trial = Trial {
        legs,
        squad,
        rivals,
        days: 100,
        seed: 7,
        target_place: 1,
        wind_spread_mm_per_s: 1_500,
    };
    let reports = run_trial(&trial, &lineups)?;
    for r in &reports {
        let paper_ms = picks[r.index].paper_time_ms;
        println!("{:?}: {paper_ms} ms on paper, and won {} days", r.lineup, r.days_on_target);
    }

    // Watch the top lineup's first day in full.
    let race = replay(&trial, &reports[0].lineup, 0)?;
    println!("{:#?}", run_race(&race.legs, &race.teams)?);
    Ok(())
}
```

A paper time is the sum of the runners' times, each racing their leg alone. `Condition::Fixed` puts a runner on a leg, and `Condition::Barred` keeps them off one.

The reports are ranked by most days on target, then least total time, then your order. Each has:
- `days`: the lineup's true time and place on each day.
- `mean_time_ms`, `days_in_place` and `days_on_target`.
- `days_sent_off` at each exchange, and `days_with_own_sash`.
- `days_faster_than_top` and `days_slower_than_top`.

A squad has up to 20 runners, a shortlist or a trial up to 100 lineups, and a trial up to 1,000 days. A request that can't be met fails with a `Refusal`, which says what's wrong and where. Only a trial's days use the spreads.

A shortlist of 100 from 20 runners, for ten 21 km legs, takes under a second. A trial runs one whole race for each lineup and day, one after another, so the largest takes as long as 100,000 races.

## How runners race
- A runner can hold their pace for ever. Anything harder comes out of the **reserve**, which a lone runner spreads over the leg, keeping a little for a kick in the last 400 m.
- **Shelter** cuts the drag of the air by 60%. That's worth about 5 seconds a kilometre on a still day, and more in a headwind. A runner goes past anyone who's too slow for them, and sits behind the nearest who isn't, if they can afford the pace.
- A runner **chases** someone up to 100 m ahead, if they can afford both to get there and to stay.
- **Temperament** sets the risk. A patient runner drops back as soon as a pack costs more than planned, and a balanced one overspends a little. A bold one hangs on until the reserve is empty, and then **blows up** for the rest of the leg.

The numbers are plausible, but they aren't fitted to real races.

## What's proved
### A race
A call of `run_race` always ends, and can't use a clock, random numbers or anything else but its arguments. It fails with a `Problem` just when there are no teams or no legs, a leg has no road, the first leg has a cutoff, or a lineup is the wrong size, and the reason that it gives is true.

In every race that it returns:
- After each leg, a team's time is exactly the sum of its runners' leg times, each of which is the finish less the start. A cutoff start never gives a team a better time than the race clock showed as it arrived.
- After each leg, a team's official time is its exact time rounded up to a whole second, and is exactly the sum of its official leg times. Each of those is less than a second from the runner's exact time.
- The first runners start at the gun. Every other starts on receiving the sash or at the cutoff, whichever comes first, and the exchanges say which. A team has its own sash until its first cutoff start.
- The standings list each team once, in order of time and then of entry. A team is placed behind just those that were faster, and on the road behind just those that arrived sooner.
- No run takes zero time. No split shows a reserve below empty or above full, shelter from the runner's own team, or a runner who has blown up and isn't bold.

Each leg's runs are also a true account of a race in strides of up to a second, which your runners ran on your stretches, in the order that you gave:
- Each runner goes from the start to the line, and every stride begins when and where the last one ended.
- A stride has shelter only if another team's runner on that leg is from 0.5 to 3 m ahead for the whole of it.
- A runner starts with a full reserve, and pays exactly for any effort above their steady one. Every metre has the price of the stretch that it's on, in open air unless they have shelter. Half of what an easier effort saves comes back, up to full.
- Only a bold runner blows up. From then on they have no reserve, and run at 93% of their steady effort. A runner who hasn't blown up is kicking in just those strides that begin 400 m or less from the line.
- There's a split at each kilometre and at the line. It has the first whole millisecond at or past the mark, and the move, shelter and reserve of the stride that passed it. There's a spell for each change of move, and `sheltered_ms` adds up the sheltered strides as far as the line.

**Where the proofs stop.** They use the code's own prices for a pace, a hill, wind and shelter, so a wrong price would pass them. They say what a runner may do, and not what's wise, so a runner who dawdled would pass them too. Two rules are proved of each decision, but aren't carried through to the results: a chase needs a runner from 3 to 100 m ahead, and a follower picks a speed that their temperament allows in shelter on the road where they are, give or take 3 cm a second. A call that panics doesn't break any of them.

**Only tested:** those prices; that a runner who's close behind does get shelter, from the nearest; who goes in front, and that strides end on the clock's whole seconds; that a bold runner blows up no sooner than they must; the rest of the tactics; that no race panics; that a race repeats exactly; and the Rust program. Generated races, with legs of up to five stretches and 6.4 km, are compared with a plain model of the turns and the timing.

### A shortlist and a trial
`shortlist` and `run_trial` always end. Like `replay`, they use nothing but their arguments, and are refused just when the request breaks a limit or a rule, or the conditions leave no lineup.

In every shortlist:
- Each lineup fills every leg from the squad, uses no runner twice, and keeps your conditions.
- Each paper time is the sum of its runners' times alone on their legs. The lineups are in order of that time, and then of squad position, and none is listed twice.
- There are no more than you asked for. A lineup that keeps your conditions is left out only if the list is full, and all that are on it come before that one.

In every trial:
- There's one report for each lineup. Each of its days has the time, the place, the cutoff starts and the sash that `run_race` gives for that lineup's replay, by the true standings. A replay isn't told which other lineups are tried.
- The mean and all the counts are true of those days, and the reports are ranked as above.
- A replay has your course, your lineup and then your rivals. Only the paces and the winds differ, each by no more than its spread, and a leg's wind changes by the same amount on all of its stretches.
- On any day, all lineups meet the same winds and rivals, and a runner has the same form on any leg. Changing the number of days or the target changes none of that.

**Where the proofs stop.** They bound the draws and no more, so draws that were always 0 would pass them. They time a lone runner by the code that runs a race's leg, and not by a call of `run_race`. As above, a call that panics doesn't break any of them.

**Only tested:** that the draws are even and independent, and change with the seed; that a paper time agrees with races of one runner; which reason a refusal gives; that a single race and a paper time ignore spreads; that no call panics; and the speed.

**Checked at run time,** in all four functions: the ranges of the inputs, on every call, and overflow and indexes.

## Where things are
| Path | What it has |
|-|-|
| sash.stet | `run_race`, and the claims about a whole race |
| race/ | The inputs (course, runner), the physics (effort, path, shelter, reserve), the decisions (tactics), a leg (stride, racer, leg, timing) and the relay (exchange, standings, official) |
| race/rules.stet, race/account.stet | What the proofs mean by a fair leg, and by a true account of it |
| selection/ | The shortlist (shortlist, search), the trial (days, trial), and what both refuse (refusal) |
| selection/rules.stet, selection/search_proof.stet | What the proofs mean by a good request, and why the search misses no better lineup |
| hosts/rust/ | The coach's program, and the tests in Rust, which test/hosts.sh runs |
