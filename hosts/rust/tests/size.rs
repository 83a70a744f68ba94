//! Runs races of real size, and at the ends of every range.

use stet_sash::{run_race, Cutoff, Leg, Runner, Stretch, Team, Temperament};

/// Runs legs of 21 rolling kilometres, and checks the rules of the relay from the results alone.
fn check_race(team_count: i64, leg_count: i64) {
    let stretch = |km: i64| Stretch {
        length_m: 1000,
        grade_m_per_km: km * 7 % 5 * 8 - 16,
        headwind_mm_per_s: (km % 3 - 1) * 2000,
    };
    let leg = |index| Leg {
        stretches: (0..21).map(stretch).collect(),
        cutoff: (index > 0).then_some(Cutoff::BehindLeaderMs(300_000)),
    };
    let temperaments = [Temperament::Patient, Temperament::Balanced, Temperament::Bold];
    let runner = |team: i64, leg: i64| Runner {
        temperament: temperaments[(team + leg) as usize % 3],
        ..Runner::with_defaults(172_000 + team * (7919 + leg * 104_729) % 25_000, 280)
    };
    let team = |team| Team { lineup: (0..leg_count).map(|leg| runner(team, leg)).collect() };

    let legs: Vec<_> = (0..leg_count).map(leg).collect();
    let teams: Vec<_> = (0..team_count).map(team).collect();
    let results = run_race(&legs, &teams).unwrap();

    for pair in results.windows(2) {
        let cutoff_ms = pair[0].runs.iter().map(|run| run.finish_ms).min().unwrap() + 300_000;
        for (incoming, outgoing) in pair[0].runs.iter().zip(&pair[1].runs) {
            assert_eq!(outgoing.start_ms, incoming.finish_ms.min(cutoff_ms));
            assert_eq!(outgoing.splits.len(), 21);
        }
    }

    let standings = &results.last().unwrap().standings;
    assert_eq!(standings.len(), teams.len());
    assert!(standings.iter().any(|standing| standing.place != standing.road_place));
    for standing in standings {
        let runs = results.iter().map(|leg| &leg.runs[standing.team]);
        assert_eq!(standing.time_ms, runs.map(|run| run.finish_ms - run.start_ms).sum::<i64>());
    }
}

#[test]
fn twenty_one_teams_over_ten_legs() {
    check_race(21, 10);
}

#[test]
fn a_thousand_teams() {
    check_race(1000, 2);
}

#[test]
fn the_slowest_and_the_fastest_finish_the_longest_stretches() {
    let stretches = [(300, 30_000), (-150, -30_000)].map(|(grade_m_per_km, headwind_mm_per_s)| {
        Stretch { length_m: 1_000_000, grade_m_per_km, headwind_mm_per_s }
    });
    let runners = [
        Runner { climbing: 50, descending: 50, ..Runner::with_defaults(1_200_000, 0) },
        Runner { climbing: 150, descending: 150, ..Runner::with_defaults(120_000, 10_000) },
    ];
    let teams = runners.map(|runner| Team { lineup: vec![runner] });
    let results = run_race(&[Leg::with_defaults(stretches.to_vec())], &teams).unwrap();

    assert_eq!(results[0].standings[0].team, 1);
    assert!(results[0].runs.iter().all(|run| run.splits.len() == 2000));
}
