//! Runs races, shortlists and trials of real size, and at the ends of every range.

use std::time::{Duration, Instant};
use stet_sash::{replay, run_race, run_trial, shortlist, stet, Condition, Cutoff, Leg, Pick};
use stet_sash::{Refusal, Runner, Stretch, Team, Temperament, Trial};

/// Runs legs of 21 rolling kilometres, and checks the rules of the relay from the results alone.
fn check_race(team_count: i64, leg_count: i64) {
    let stretch = |km: i64| Stretch {
        length_m: 1000,
        grade_m_per_km: km * 7 % 5 * 8 - 16,
        headwind_mm_per_s: (km % 3 - 1) * 2000,
    };
    let leg = |index| Leg {
        stretches: (0..21).map(stretch).collect(),
        cutoff: (index > 0).then_some(Cutoff::BehindLeaderMs(300_000)),
    };
    let temperaments = [Temperament::Patient, Temperament::Balanced, Temperament::Bold];
    let runner = |team: i64, leg: i64| Runner {
        temperament: temperaments[(team + leg) as usize % 3],
        ..Runner::with_defaults(172_000 + team * (7919 + leg * 104_729) % 25_000, 280)
    };
    let team = |team| Team { lineup: (0..leg_count).map(|leg| runner(team, leg)).collect() };

    let legs: Vec<_> = (0..leg_count).map(leg).collect();
    let teams: Vec<_> = (0..team_count).map(team).collect();
    let results = run_race(&legs, &teams).unwrap();

    for pair in results.windows(2) {
        let cutoff_ms = pair[0].runs.iter().map(|run| run.finish_ms).min().unwrap() + 300_000;
        for (incoming, outgoing) in pair[0].runs.iter().zip(&pair[1].runs) {
            assert_eq!(outgoing.start_ms, incoming.finish_ms.min(cutoff_ms));
            assert_eq!(outgoing.splits.len(), 21);
        }
    }

    let standings = &results.last().unwrap().standings;
    assert_eq!(standings.len(), teams.len());
    assert!(standings.iter().any(|standing| standing.place != standing.road_place));
    for standing in standings {
        let runs = results.iter().map(|leg| &leg.runs[standing.team]);
        assert_eq!(standing.time_ms, runs.map(|run| run.finish_ms - run.start_ms).sum::<i64>());
    }
}

#[test]
fn twenty_one_teams_over_ten_legs() {
    check_race(21, 10);
}

#[test]
fn a_thousand_teams() {
    check_race(1000, 2);
}

#[test]
fn the_slowest_and_the_fastest_finish_the_longest_stretches() {
    let stretches = [(300, 30_000), (-150, -30_000)].map(|(grade_m_per_km, headwind_mm_per_s)| {
        Stretch { length_m: 1_000_000, grade_m_per_km, headwind_mm_per_s }
    });
    let runners = [
        Runner { climbing: 50, descending: 50, ..Runner::with_defaults(1_200_000, 0) },
        Runner { climbing: 150, descending: 150, ..Runner::with_defaults(120_000, 10_000) },
    ];
    let teams = runners.map(|runner| Team { lineup: vec![runner] });
    let results = run_race(&[Leg::with_defaults(stretches.to_vec())], &teams).unwrap();

    assert_eq!(results[0].standings[0].team, 1);
    assert!(results[0].runs.iter().all(|run| run.splits.len() == 2000));
}

/// Legs of 21 km, no two of which have the same hills.
fn hilly_course(leg_count: i64) -> Vec<Leg> {
    let stretch = |leg: i64, km: i64| Stretch {
        grade_m_per_km: km * 7 % 5 * 12 - 54 + leg * 3,
        ..Stretch::with_defaults(1000)
    };
    let leg = |leg| Leg::with_defaults((0..21).map(|km| stretch(leg, km)).collect());
    (0..leg_count).map(leg).collect()
}

fn mixed_squad(size: i64) -> Vec<Runner> {
    let runner = |at: i64| Runner {
        climbing: 80 + at * 37 % 60,
        descending: 80 + at * 23 % 60,
        ..Runner::with_defaults(175_000 + at * 7919 % 15_000, 200 + at * 10)
    };
    (0..size).map(runner).collect()
}

/// Expects a hundred different lineups in order, within ten seconds.
fn long_shortlist(legs: &[Leg], squad: &[Runner]) -> Vec<Pick> {
    let began = Instant::now();
    let picks = shortlist(legs, squad, 100, &[]).unwrap();
    assert!(began.elapsed() < Duration::from_secs(10), "it took {:?}", began.elapsed());

    assert_eq!(picks.len(), 100);
    assert!(picks.is_sorted_by(|a, b| (a.paper_time_ms, &a.lineup) < (b.paper_time_ms, &b.lineup)));
    picks
}

#[test]
fn a_shortlist_of_ten_from_sixteen() {
    long_shortlist(&hilly_course(10), &mixed_squad(16));
}

#[test]
fn a_shortlist_of_twenty_from_twenty() {
    long_shortlist(&hilly_course(20), &mixed_squad(20));
}

#[test]
fn a_shortlist_from_twenty_identical_runners() {
    let picks = long_shortlist(&hilly_course(10), &[Runner::with_defaults(180_000, 280); 20]);

    // Every lineup ties, and there are eleven runners left for the last leg.
    assert_eq!(picks[0].lineup, [0, 1, 2, 3, 4, 5, 6, 7, 8, 9]);
    assert_eq!(picks[99].lineup, [0, 1, 2, 3, 4, 5, 6, 7, 17, 8]);
}

#[test]
fn twenty_legs_with_only_nineteen_runners_free_are_refused_at_the_last() {
    let conditions: Vec<_> = (0..20).map(|leg| Condition::Barred { runner: 7, leg }).collect();
    let error = shortlist(&hilly_course(20), &mixed_squad(20), 100, &conditions).unwrap_err();
    assert!(matches!(error, stet::Error::Failed(Refusal::NoPossibleLineup { leg: 19 })));
}

/// The legs are very short, since it runs a hundred thousand races.
#[test]
fn a_trial_of_a_hundred_lineups_over_a_thousand_days() {
    let leg = |cutoff| Leg { stretches: vec![Stretch::with_defaults(20)], cutoff };
    let legs = vec![leg(None), leg(Some(Cutoff::BehindLeaderMs(20)))];
    let in_form = |runner| Runner { form_spread_ms_per_km: 5_000, ..runner };
    let squad: Vec<_> = mixed_squad(20).into_iter().map(in_form).collect();
    let rivals = vec![Team { lineup: squad[..2].to_vec() }];
    let trial = Trial {
        wind_spread_mm_per_s: 2_000,
        ..Trial::with_defaults(legs, squad, rivals, 1_000, u64::MAX, 1)
    };

    let picks = shortlist(&trial.legs, &trial.squad, 100, &[]).unwrap();
    let lineups: Vec<_> = picks.into_iter().map(|pick| pick.lineup).collect();
    let reports = run_trial(&trial, &lineups).unwrap();

    assert_eq!(reports.len(), 100);
    assert!(reports.is_sorted_by_key(|report| -report.days_on_target));
    assert!(reports[0].days_on_target > reports[99].days_on_target);
    for report in &reports {
        assert_eq!(report.days_in_place.iter().sum::<i64>(), 1_000);
        assert_eq!(report.days_sent_off[1] + report.days_with_own_sash, 1_000);

        let race = replay(&trial, &report.lineup, 999).unwrap();
        let standings = &run_race(&race.legs, &race.teams).unwrap()[1].standings;
        let own = standings.iter().find(|standing| standing.team == 0).unwrap();
        assert_eq!((report.days[999].time_ms, report.days[999].place), (own.time_ms, own.place));
    }
}
