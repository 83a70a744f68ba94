//! Shortlists lineups from the roster, and tries them against the rivals over many days.

use crate::meet::{self, Athlete};
use stet_sash::{run_trial, shortlist, stet, Refusal, Report, Trial};

pub const DAYS: i64 = 100;
const LINEUPS: i64 = 10;
const SEED: u64 = 2027;

pub struct Candidate {
    pub paper_time_ms: i64,
    pub report: Report,
}

/// Returns the shortlisted lineups in the order that the trial ranks them.
pub fn try_the_shortlist(roster: &[Athlete]) -> Result<Vec<Candidate>, stet::Error<Refusal>> {
    let trial = Trial {
        legs: meet::course(),
        squad: roster.iter().map(|athlete| athlete.runner).collect(),
        rivals: meet::rivals(),
        days: DAYS,
        seed: SEED,
        target_place: 1,
        wind_spread_mm_per_s: meet::WIND_SPREAD_MM_PER_S,
    };
    let picks = shortlist(&trial.legs, &trial.squad, LINEUPS, &[])?;
    let lineups: Vec<_> = picks.iter().map(|pick| pick.lineup.clone()).collect();

    let candidate =
        |report: Report| Candidate { paper_time_ms: picks[report.index].paper_time_ms, report };
    Ok(run_trial(&trial, &lineups)?.into_iter().map(candidate).collect())
}
