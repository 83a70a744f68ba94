use stet_sash::{replay, run_race, run_trial, shortlist};
use stet_sash::{Condition, Cutoff, Leg, Runner, Stretch, Team, Trial};

fn main() -> Result<(), Box<dyn std::error::Error>> {
    let leg = |length_m, cutoff| Leg { stretches: vec![Stretch::with_defaults(length_m)], cutoff };
    let legs = vec![leg(3_000, None), leg(5_000, Some(Cutoff::BehindLeaderMs(20_000)))];

    // On any day, a runner may be up to 4 seconds a kilometre faster or slower than usual.
    let runner = |pace| Runner { form_spread_ms_per_km: 4_000, ..Runner::with_defaults(pace, 250) };
    let squad = [180_000, 183_000, 186_000, 190_000].map(runner).to_vec();
    let rivals = vec![Team { lineup: vec![runner(182_000), runner(183_000)] }];

    // The five best on paper that keep the first runner off the long leg.
    let picks = shortlist(&legs, &squad, 5, &[Condition::Barred { runner: 0, leg: 1 }])?;
    let lineups: Vec<_> = picks.iter().map(|pick| pick.lineup.clone()).collect();

    let trial = Trial {
        legs,
        squad,
        rivals,
        days: 100,
        seed: 7,
        target_place: 1,
        wind_spread_mm_per_s: 1_500,
    };
    let reports = run_trial(&trial, &lineups)?;
    for r in &reports {
        let paper_ms = picks[r.index].paper_time_ms;
        println!("{:?}: {paper_ms} ms on paper, and won {} days", r.lineup, r.days_on_target);
    }

    // Any day can be raced again in full. Your team is team 0.
    let race = replay(&trial, &reports[0].lineup, 0)?;
    let results = run_race(&race.legs, &race.teams)?;
    let own = results[1].standings.iter().find(|standing| standing.team == 0).unwrap();
    let day = &reports[0].days[0];
    println!("day 0 in the trial:  place {} in {} ms", day.place, day.time_ms);
    println!("day 0 in its replay: place {} in {} ms", own.place, own.time_ms);
    Ok(())
}
