use stet_sash::{run_race, Cutoff, Leg, Runner, Stretch, Team};

fn main() -> Result<(), Box<dyn std::error::Error>> {
    // The second leg's runners wait no more than a minute after the leader has come in.
    let seafront = Stretch { length_m: 10_000, grade_m_per_km: 0, headwind_mm_per_s: 3_000 };
    let climb = Stretch { length_m: 5_000, grade_m_per_km: 40, headwind_mm_per_s: 0 };
    let legs = [
        Leg { stretches: vec![seafront], cutoff: None },
        Leg { stretches: vec![climb], cutoff: Some(Cutoff::BehindLeaderMs(60_000)) },
    ];

    // A runner has a pace in milliseconds a kilometre, and a reserve in metres.
    let team = |paces: [i64; 2]| Team {
        lineup: paces.map(|pace| Runner::with_defaults(pace, 250)).to_vec(),
    };
    let results = run_race(&legs, &[team([180_000, 195_000]), team([205_000, 178_000])])?;

    let last = &results[1];
    for standing in &last.standings {
        let team = standing.team;
        println!("{}. team {team} in {} ms", standing.place, standing.time_ms);
        println!("   place on the road: {}", standing.road_place);

        let legs_s: Vec<_> =
            results.iter().map(|leg| leg.official_times[team].leg_time_s).collect();
        println!("   official time: {} s, from {legs_s:?}", last.official_times[team].team_time_s);
    }
    Ok(())
}
