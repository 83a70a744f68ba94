# Passing the Sash
A library, called from Rust, that runs an ekiden: a long-distance road relay whose runners pass a cloth sash. You supply the runners, hills, wind and cutoffs. It decides, second by second, when each runner shelters in a pack, chases or drops back, and returns the splits, the exchanges and the true standings.

## Try it
Build the crate, and run the coach's program in hosts/rust:

    stet release --lib rust sash.stet -o dist/rust
    cd hosts/rust
    cargo run                                 # races the roster in its own order
    cargo run -- Fujita Hara Ito Aoki Endo    # races that lineup
    cargo run -- --best                       # races all 120 lineups

In the first race Aoki hangs on to the leaders too long and blows up, and Shiokaze, sent off early twice, crosses the line fifth but places seventh.

## Call it
Add `stet_sash = { path = "dist/rust" }` to your dependencies. There's one function, `run_race`.

```rust
use stet_sash::{run_race, Cutoff, Leg, Runner, Stretch, Team};

fn main() -> Result<(), Box<dyn std::error::Error>> {
    let seafront = Stretch { length_m: 10_000, grade_m_per_km: 0, headwind_mm_per_s: 3_000 };
    let climb = Stretch { length_m: 5_000, grade_m_per_km: 40, headwind_mm_per_s: 0 };
    let legs = [
        Leg { stretches: vec![seafront], cutoff: None },
        Leg { stretches: vec![climb], cutoff: Some(Cutoff::BehindLeaderMs(60_000)) },
    ];

    // A runner has a pace in milliseconds a kilometre, and a reserve in metres.
    let team = |paces: [i64; 2]| Team {
        lineup: paces.map(|pace| Runner::with_defaults(pace, 250)).to_vec(),
    };
    let results = run_race(&legs, &[team([180_000, 195_000]), team([205_000, 178_000])])?;

    // The second team crosses the line first, and loses.
    for s in &results[1].standings {
        println!("{}. team {}: {} ms, {} on the road", s.place, s.team, s.time_ms, s.road_place);
    }
    Ok(())
}
```

Teams and legs are known by their positions in your lists, from 0. Each leg's result has:
- `exchanges`: when each team's sash arrived, when its runner left, and whether the sash was passed.
- `runs`: each team's start, finish and leg time, a split for each kilometre, and the spells of sheltering, chasing and so on.
- `standings`: each team's true time and place so far, beside its place on the road.

A race that can't be run, such as one with a lineup of the wrong size, fails with a `Problem`. A number outside its range is rejected as `InvalidArgument`. `cargo doc` shows every field and range. A race of 21 teams over ten 21 km legs takes about 0.2 seconds.

## How runners race
- A runner can hold their pace for ever. Anything harder comes out of the **reserve**, which a lone runner spreads over the leg, keeping a little for a kick in the last 400 m.
- **Shelter** cuts the drag of the air by 60%. That's worth about 5 seconds a kilometre on a still day, and more in a headwind. A runner goes past anyone who's too slow for them, and sits behind the nearest who isn't, if they can afford the pace.
- A runner **chases** someone up to 100 m ahead, if they can afford both to get there and to stay.
- **Temperament** sets the risk. A patient runner drops back as soon as a pack costs more than planned, and a balanced one overspends a little. A bold one hangs on until the reserve is empty, and then **blows up** for the rest of the leg.

The numbers are plausible, but they aren't fitted to real races.

## What's proved
A call of `run_race` always ends, and can't use a clock, random numbers or anything else but its arguments. It fails with a `Problem` just when there are no teams or no legs, a leg has no road, the first leg has a cutoff, or a lineup is the wrong size, and the reason that it gives is true.

In every race that it returns:
- After each leg, a team's time is exactly the sum of its runners' leg times, each of which is the finish less the start. A cutoff start never gives a team a better time than the race clock showed as it arrived.
- The first runners start at the gun. Every other starts on receiving the sash or at the cutoff, whichever comes first, and the exchanges say which. A team has its own sash until its first cutoff start.
- The standings list each team once, in order of time and then of entry. A team is placed behind just those that were faster, and on the road behind just those that arrived sooner.
- No run takes zero time. No split shows a reserve below empty or above full, shelter from the runner's own team, or a runner who has blown up and isn't bold.

Each leg's runs are also a true account of a race in strides of up to a second, which your runners ran on your stretches, in the order that you gave:
- Each runner goes from the start to the line, and every stride begins when and where the last one ended.
- A stride has shelter only if another team's runner on that leg is from 0.5 to 3 m ahead for the whole of it.
- A runner starts with a full reserve, and pays exactly for any effort above their steady one. Every metre has the price of the stretch that it's on, in open air unless they have shelter. Half of what an easier effort saves comes back, up to full.
- Only a bold runner blows up. From then on they have no reserve, and run at 93% of their steady effort. A runner who hasn't blown up is kicking in just those strides that begin 400 m or less from the line.
- There's a split at each kilometre and at the line. It has the first whole millisecond at or past the mark, and the move, shelter and reserve of the stride that passed it. There's a spell for each change of move, and `sheltered_ms` adds up the sheltered strides as far as the line.

**Where the proofs stop.** They use the code's own prices for a pace, a hill, wind and shelter, so a wrong price would pass them. They say what a runner may do, and not what's wise, so a runner who dawdled would pass them too. Two rules are proved of each decision, but aren't carried through to the results: a chase needs a runner from 3 to 100 m ahead, and a follower picks a speed that their temperament allows in shelter on the road where they are, give or take 3 cm a second. A call that panics doesn't break any of them.

**Only tested:** those prices; that a runner who's close behind does get shelter, from the nearest; who goes in front, and that strides end on the clock's whole seconds; that a bold runner blows up no sooner than they must; the rest of the tactics; that no race panics; that a race repeats exactly; and the Rust program. Generated races, with legs of up to five stretches and 6.4 km, are compared with a plain model of the turns and the timing.

**Checked at run time:** the ranges of the inputs, on every call, and overflow and indexes.

## Where things are
| Path | What it has |
|-|-|
| sash.stet | `run_race`, and the claims about a whole race |
| race/ | The inputs (course, runner), the physics (effort, path, shelter, reserve), the decisions (tactics), a leg (stride, racer, leg, timing) and the relay (exchange, standings) |
| race/rules.stet, race/account.stet | What the proofs mean by a fair leg, and by a true account of it |
| hosts/rust/ | The coach's program, and the tests in Rust, which test/hosts.sh runs |
