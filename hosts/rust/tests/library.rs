//! Calls the library as any Rust program would.

use stet_sash::{run_race, stet, Cutoff, Leg, Problem, Runner, Stretch, Team};

fn leg(length_m: i64, cutoff: Option<Cutoff>) -> Leg {
    Leg { stretches: vec![Stretch::with_defaults(length_m)], cutoff }
}

fn team(seconds_per_km: &[i64]) -> Team {
    let runner = |seconds: &i64| Runner::with_defaults(seconds * 1000, 0);
    Team { lineup: seconds_per_km.iter().map(runner).collect() }
}

#[test]
fn a_cutoff_start_separates_the_road_from_the_standings() {
    let legs = [leg(1000, None), leg(1000, Some(Cutoff::BehindLeaderMs(60_000)))];
    let results = run_race(&legs, &[team(&[400, 125]), team(&[200, 250])]).unwrap();

    let exchange = results[1].exchanges[0];
    assert_eq!((exchange.arrived_ms, exchange.left_ms), (400_000, 260_000));
    assert!(!exchange.is_sash_passed);

    let standings: Vec<_> =
        results[1].standings.iter().map(|s| (s.team, s.time_ms, s.place, s.road_place)).collect();
    assert_eq!(standings, [(1, 450_000, 1, 2), (0, 525_000, 2, 1)]);
}

#[test]
fn a_bad_lineup_is_a_failure_that_names_the_team() {
    let error = run_race(&[leg(1000, None)], &[team(&[200]), team(&[])]).unwrap_err();
    assert!(matches!(
        error,
        stet::Error::Failed(Problem::WrongLineupSize { team: 1, runners: 0, legs: 1 })
    ));
}

#[test]
fn a_number_out_of_range_is_rejected() {
    let bad_races = [
        (vec![leg(0, None)], team(&[200])),
        (vec![leg(1000, None)], team(&[0])),
        (vec![leg(1000, None), leg(1000, Some(Cutoff::AtMs(-1)))], team(&[200, 200])),
    ];
    for (legs, team) in bad_races {
        let Err(stet::Error::Call(error)) = run_race(&legs, &[team]) else {
            panic!("{legs:?} wasn't rejected");
        };
        assert_eq!(error.kind, stet::ErrorKind::InvalidArgument);
    }
}
