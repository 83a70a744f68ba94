# Passing the Sash
A library, called from Rust, that runs an ekiden: a long-distance road relay whose runners pass a cloth sash. You supply the runners, hills, wind and cutoffs. It decides, second by second, when each runner shelters in a pack, chases or drops back, and returns the splits, the exchanges and the true standings.

## Try it
Build the crate, and run the coach's program in hosts/rust:

    stet release --lib rust sash.stet -o dist/rust
    cd hosts/rust
    cargo run                                 # races the roster in its own order
    cargo run -- Fujita Hara Ito Aoki Endo    # races that lineup
    cargo run -- --best                       # races all 120 lineups

In the first race Aoki hangs on to the leaders too long and blows up, and Shiokaze, sent off early twice, crosses the line fifth but places seventh.

## Call it
Add `stet_sash = { path = "dist/rust" }` to your dependencies. There's one function, `run_race`.

```rust
use stet_sash::{run_race, Cutoff, Leg, Runner, Stretch, Team};

fn main() -> Result<(), Box<dyn std::error::Error>> {
    let seafront = Stretch { length_m: 10_000, grade_m_per_km: 0, headwind_mm_per_s: 3_000 };
    let climb = Stretch { length_m: 5_000, grade_m_per_km: 40, headwind_mm_per_s: 0 };
    let legs = [
        Leg { stretches: vec![seafront], cutoff: None },
        Leg { stretches: vec![climb], cutoff: Some(Cutoff::BehindLeaderMs(60_000)) },
    ];

    // A runner has a pace in milliseconds a kilometre, and a reserve in metres.
    let team = |paces: [i64; 2]| Team {
        lineup: paces.map(|pace| Runner::with_defaults(pace, 250)).to_vec(),
    };
    let results = run_race(&legs, &[team([180_000, 195_000]), team([205_000, 178_000])])?;

    // The second team crosses the line first, and loses.
    for s in &results[1].standings {
        println!("{}. team {}: {} ms, {} on the road", s.place, s.team, s.time_ms, s.road_place);
    }
    Ok(())
}
```

Teams and legs are known by their positions in your lists, from 0. Each leg's result has:
- `exchanges`: when each team's sash arrived, when its runner left, and whether the sash was passed.
- `runs`: each team's start, finish and leg time, a split for each kilometre, and the spells of sheltering, chasing and so on.
- `standings`: each team's true time and place so far, beside its place on the road.

A race that can't be run, such as one with a lineup of the wrong size, fails with a `Problem`. A number outside its range is rejected as `InvalidArgument`. `cargo doc` shows every field and range. A race of 21 teams over ten 21 km legs takes about 0.2 seconds.

## How runners race
- A runner can hold their pace for ever. Anything harder comes out of the **reserve**, which a lone runner spreads over the leg, keeping a little for a kick in the last 400 m.
- **Shelter** cuts the drag of the air by 60%. That's worth about 5 seconds a kilometre on a still day, and more in a headwind. A runner sits behind anyone whose pace they can afford, and goes past once it's too slow for them.
- A runner **chases** someone up to 100 m ahead, if they can afford both to get there and to stay.
- **Temperament** sets the risk. A patient runner drops back as soon as a pack costs more than planned, and a balanced one overspends a little. A bold one hangs on until the reserve is empty, and then **blows up** for the rest of the leg.

The numbers are plausible, but they aren't fitted to real races.

## What's proved
For every race that `run_race` returns:
- After each leg, a team's time is exactly the sum of its runners' leg times, each of which is the finish less the start. A cutoff start never gives a team a better time than the race clock showed as it arrived.
- The first runners start at the gun. Every other starts on receiving the sash or at the cutoff, whichever comes first, and the exchanges say which.
- The standings list each team once, in order of time, and a team is placed behind just those that were faster.
- It fails with a `Problem` only if there are no teams or no legs, a leg has no road, the first leg has a cutoff, or a lineup is the wrong size. In those cases it always does.

For every second of running:
- A runner has shelter only if another team's runner is from 0.5 to 3 m ahead for the whole of that second.
- A runner pays in full for any effort above their steady one, at the price of open air unless they have shelter. The reserve never goes below empty or above full.

**Only tested:** the prices of hills, wind and shelter; that a runner who's close behind does get shelter; the tactics, and that only bold runners blow up; turning the seconds into splits, spells and finish times; `road_place` and `has_own_sash`; that every runner finishes, without a panic; that a race repeats exactly; and the Rust program. The ranges of the inputs are checked on every call, and overflow is guarded against at run time.

## Where things are
| Path | What it has |
|-|-|
| sash.stet | `run_race`, and the claims about a whole race |
| race/ | The inputs (course, runner), the physics (effort, shelter, reserve), the decisions (tactics), a leg (stride, racer, leg, timing) and the relay (exchange, standings) |
| hosts/rust/ | The coach's program, and the tests in Rust, which test/hosts.sh runs |
