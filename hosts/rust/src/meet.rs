//! The coach's roster, his rivals and the course. All of it is invented.

use stet_sash::{Cutoff, Leg, Runner, Stretch, Team, Temperament};

pub const LEG_NAMES: [&str; 5] = ["City", "Seafront", "Pass", "Descent", "Home"];

/// The coach's own team comes first.
pub const TEAM_NAMES: [&str; 8] =
    ["Kitaura", "Seiran", "Hokuto", "Tsurumi", "Akagane", "Midorino", "Shiokaze", "Yamabiko"];

#[derive(Clone, Copy)]
pub struct Athlete {
    pub name: &'static str,
    pub runner: Runner,
}

/// On a day of a trial, a leg's wind can be off by this much, and a rival's pace by this much.
pub const WIND_SPREAD_MM_PER_S: i64 = 2000;
const RIVAL_SPREAD_MS_PER_KM: i64 = 3000;

/// The first five are the usual lineup, and the last three are substitutes.
pub fn roster() -> Vec<Athlete> {
    // A pace and its spread are in seconds a kilometre.
    let athlete = |name, pace: i64, spread: i64, reserve_m, climbing, descending, temperament| {
        let runner = Runner {
            climbing,
            descending,
            temperament,
            form_spread_ms_per_km: spread * 1000,
            ..Runner::with_defaults(pace * 1000, reserve_m)
        };
        Athlete { name, runner }
    };
    vec![
        athlete("Aoki", 184, 5, 140, 90, 100, Temperament::Bold),
        athlete("Endo", 177, 2, 300, 100, 95, Temperament::Balanced),
        athlete("Fujita", 183, 4, 380, 85, 135, Temperament::Bold),
        athlete("Hara", 181, 3, 260, 100, 100, Temperament::Balanced),
        athlete("Ito", 185, 2, 240, 135, 85, Temperament::Patient),
        athlete("Kato", 184, 1, 280, 100, 100, Temperament::Patient),
        athlete("Mori", 185, 8, 320, 95, 120, Temperament::Bold),
        athlete("Noda", 187, 3, 260, 125, 95, Temperament::Balanced),
    ]
}

pub fn course() -> Vec<Leg> {
    // Each stretch is its length, its climb in metres a kilometre, and its headwind in m/s.
    let leg = |cutoff, stretches: &[(i64, i64, i64)]| Leg {
        cutoff,
        stretches: stretches
            .iter()
            .map(|&(length_m, grade_m_per_km, headwind)| Stretch {
                length_m,
                grade_m_per_km,
                headwind_mm_per_s: headwind * 1000,
            })
            .collect(),
    };
    let behind = |minutes: i64| Some(Cutoff::BehindLeaderMs(minutes * 60_000));
    let at = |minutes: i64| Some(Cutoff::AtMs(minutes * 60_000));
    vec![
        leg(None, &[(7000, 0, 0), (800, 25, 1), (800, -25, 1), (3400, 0, 0)]),
        leg(behind(5), &[(3000, 0, 2), (9000, 0, 5), (2500, 8, 1)]),
        leg(behind(5), &[(2000, 15, 0), (6500, 65, 0), (1000, 10, 3)]),
        leg(behind(5), &[(7500, -58, -1), (2500, -8, 0)]),
        leg(at(145), &[(6000, 0, -3), (7200, 0, 1)]),
    ]
}

/// The coach's lineup and its rivals, in the order of `TEAM_NAMES`.
pub fn field(lineup: &[Athlete]) -> Vec<Team> {
    let own = Team { lineup: lineup.iter().map(|athlete| athlete.runner).collect() };
    std::iter::once(own).chain(rivals()).collect()
}

pub fn rivals() -> Vec<Team> {
    let rival_paces = [
        [178, 176, 181, 182, 183],
        [180, 179, 178, 183, 181],
        [181, 180, 186, 179, 185],
        [182, 184, 183, 184, 179],
        [184, 183, 188, 187, 186],
        [186, 190, 193, 191, 176],
        [191, 195, 190, 194, 188],
    ];
    let runner = |pace: i64| Runner {
        form_spread_ms_per_km: RIVAL_SPREAD_MS_PER_KM,
        ..Runner::with_defaults(pace * 1000, 280)
    };
    rival_paces.map(|paces| Team { lineup: paces.map(runner).to_vec() }).to_vec()
}
