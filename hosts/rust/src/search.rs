//! Races every order of the roster against the same rivals.

use crate::meet::{self, Athlete};
use stet_sash::{run_race, stet, Problem, Standing};

pub struct Trial {
    pub lineup: Vec<Athlete>,
    pub standing: Standing,
}

/// Returns the trials by place, and then by time.
pub fn try_every_lineup(roster: &[Athlete]) -> Result<Vec<Trial>, stet::Error<Problem>> {
    let course = meet::course();
    let mut trials = Vec::new();
    for lineup in orders(roster) {
        let results = run_race(&course, &meet::field(&lineup))?;
        let standings = &results[course.len() - 1].standings;
        let own = standings.iter().find(|standing| standing.team == 0);
        trials.push(Trial { lineup, standing: *own.expect("every team is ranked") });
    }
    trials.sort_by_key(|trial| (trial.standing.place, trial.standing.time_ms));
    Ok(trials)
}

fn orders(athletes: &[Athlete]) -> Vec<Vec<Athlete>> {
    if athletes.is_empty() {
        return vec![vec![]];
    }
    let mut found = Vec::new();
    for at in 0..athletes.len() {
        let mut others = athletes.to_vec();
        let first = others.remove(at);
        found.extend(orders(&others).into_iter().map(|rest| [vec![first], rest].concat()));
    }
    found
}
