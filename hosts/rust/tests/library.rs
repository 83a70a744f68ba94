//! Calls the library as any Rust program would.

use stet_sash::{run_race, run_trial, stet, Cutoff, Leg, Problem};
use stet_sash::{Refusal, Runner, Stretch, Team, Trial};

fn leg(length_m: i64, cutoff: Option<Cutoff>) -> Leg {
    Leg { stretches: vec![Stretch::with_defaults(length_m)], cutoff }
}

fn team(seconds_per_km: &[i64]) -> Team {
    let runner = |seconds: &i64| Runner::with_defaults(seconds * 1000, 0);
    Team { lineup: seconds_per_km.iter().map(runner).collect() }
}

#[test]
fn a_cutoff_start_separates_the_road_from_the_standings() {
    let legs = [leg(1000, None), leg(1000, Some(Cutoff::BehindLeaderMs(60_000)))];
    let results = run_race(&legs, &[team(&[400, 125]), team(&[200, 250])]).unwrap();

    let exchange = results[1].exchanges[0];
    assert_eq!((exchange.arrived_ms, exchange.left_ms), (400_000, 260_000));
    assert!(!exchange.is_sash_passed);

    let standings: Vec<_> =
        results[1].standings.iter().map(|s| (s.team, s.time_ms, s.place, s.road_place)).collect();
    assert_eq!(standings, [(1, 450_000, 1, 2), (0, 525_000, 2, 1)]);
}

#[test]
fn a_bad_lineup_is_a_failure_that_names_the_team() {
    let error = run_race(&[leg(1000, None)], &[team(&[200]), team(&[])]).unwrap_err();
    assert!(matches!(
        error,
        stet::Error::Failed(Problem::WrongLineupSize { team: 1, runners: 0, legs: 1 })
    ));
}

#[test]
fn a_number_out_of_range_is_rejected() {
    let bad_races = [
        (vec![leg(0, None)], team(&[200])),
        (vec![leg(1000, None)], team(&[0])),
        (vec![leg(1000, None), leg(1000, Some(Cutoff::AtMs(-1)))], team(&[200, 200])),
    ];
    for (legs, team) in bad_races {
        let Err(stet::Error::Call(error)) = run_race(&legs, &[team]) else {
            panic!("{legs:?} wasn't rejected");
        };
        assert_eq!(error.kind, stet::ErrorKind::InvalidArgument);
    }
}

/// Expects both ends of a range to be raced, and the numbers just outside it to be rejected.
fn check_range(low: i64, high: i64, set: fn(&mut Leg, &mut Runner, i64)) {
    for value in [low - 1, low, high, high + 1] {
        let (mut legs, mut team) = ([leg(100, None), leg(100, None)], team(&[200, 200]));
        set(&mut legs[1], &mut team.lineup[1], value);
        match run_race(&legs, &[team]) {
            Ok(_) => assert!((low..=high).contains(&value), "{value} was accepted"),
            Err(stet::Error::Call(error)) if !(low..=high).contains(&value) => {
                assert_eq!(error.kind, stet::ErrorKind::InvalidArgument)
            }
            Err(error) => panic!("{value}: {error}"),
        }
    }
}

#[test]
fn every_range_ends_where_it_is_documented_to() {
    check_range(1, 1_000_000, |leg, _, n| leg.stretches[0].length_m = n);
    check_range(-300, 300, |leg, _, n| leg.stretches[0].grade_m_per_km = n);
    check_range(-30_000, 30_000, |leg, _, n| leg.stretches[0].headwind_mm_per_s = n);
    check_range(0, 1 << 60, |leg, _, n| leg.cutoff = Some(Cutoff::AtMs(n)));
    check_range(0, 1 << 60, |leg, _, n| leg.cutoff = Some(Cutoff::BehindLeaderMs(n)));
    check_range(120_000, 1_200_000, |_, runner, n| runner.pace_ms_per_km = n);
    check_range(0, 10_000, |_, runner, n| runner.reserve_m = n);
    check_range(50, 150, |_, runner, n| runner.climbing = n);
    check_range(50, 150, |_, runner, n| runner.descending = n);
}

#[test]
fn as_the_readme_says_two_legs_of_200_4_seconds_show_201_and_200() {
    let results = run_race(&[leg(1002, None), leg(1002, None)], &[team(&[200, 200])]).unwrap();
    let last = results.last().unwrap();
    let s = last.standings[0];
    let legs_s: Vec<_> = results.iter().map(|leg| leg.official_times[s.team].leg_time_s).collect();
    let team_s = last.official_times[s.team].team_time_s;

    assert_eq!((legs_s, team_s, s.time_ms), (vec![201, 200], 401, 400_800));
}

#[test]
fn a_refused_trial_says_what_is_wrong_and_where() {
    let legs = vec![leg(1000, None), leg(1000, None)];
    let trial = Trial::with_defaults(legs, team(&[200, 250]).lineup, vec![], 3, 7, 1);
    let error = run_trial(&trial, &[vec![0, 1], vec![0, 0]]).unwrap_err();
    assert!(matches!(
        error,
        stet::Error::Failed(Refusal::RunnerTwice { lineup: 1, leg: 1, runner: 0 })
    ));
    assert_eq!(error.to_string(), "the lineup at index 1 has runner 0 for a second time on leg 1");
}

#[test]
fn races_that_run_at_the_same_time_repeat_exactly() {
    let legs = [leg(5000, None), leg(5000, Some(Cutoff::BehindLeaderMs(10_000)))];
    let race = |seconds| run_race(&legs, &[team(&[seconds, 190]), team(&[190, 188])]).unwrap();
    let paces = [186, 189, 192, 195];
    let together = std::thread::scope(|scope| {
        paces.map(|seconds| scope.spawn(move || race(seconds))).map(|each| each.join().unwrap())
    });
    assert_eq!(together, paces.map(race));
}
