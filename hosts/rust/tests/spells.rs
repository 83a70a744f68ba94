//! Races the coach's lineups through the library, and expects nobody to keep changing their mind.

#[allow(dead_code)]
#[path = "../src/meet.rs"]
mod meet;

/// Expects no team's run to have over 30 spells, when the coach races these runners.
fn expect_few_spells(names: &[&str]) {
    let roster = meet::roster();
    let athlete = |&name| *roster.iter().find(|athlete| athlete.name == name).unwrap();
    let lineup: Vec<_> = names.iter().map(athlete).collect();
    let results = stet_sash::run_race(&meet::course(), &meet::field(&lineup)).unwrap();
    let most = results.iter().flat_map(|leg| &leg.runs).map(|run| run.spells.len()).max().unwrap();
    assert!(most <= 30, "{names:?} has a run of {most} spells");
}

/// Before the tactics had their margins, each of these races put a runner at the very edge of a
/// decision, which they then reversed every second. Any change to the tactics moves that edge, so
/// the tests below look more widely.
#[test]
fn no_run_has_over_thirty_spells_in_the_lineups_that_once_did() {
    expect_few_spells(&["Hara", "Mori", "Fujita", "Endo", "Aoki"]);
    expect_few_spells(&["Hara", "Mori", "Fujita", "Endo", "Kato"]);
    expect_few_spells(&["Fujita", "Hara", "Noda", "Aoki", "Ito"]);
    expect_few_spells(&["Endo", "Fujita", "Aoki", "Ito", "Mori"]);
}

/// Tries every `step`th of the 6,720 lineups.
fn expect_few_spells_in_lineups(step: usize) {
    let names: Vec<_> = meet::roster().iter().map(|athlete| athlete.name).collect();
    let mut lineups = vec![vec![]];
    for _ in meet::LEG_NAMES {
        let longer = |lineup: Vec<&'static str>| -> Vec<_> {
            let free = names.iter().filter(|name| !lineup.contains(name));
            free.map(|&name| [&lineup[..], &[name]].concat()).collect()
        };
        lineups = lineups.into_iter().flat_map(longer).collect();
    }
    assert_eq!(lineups.len(), 6720);
    lineups.iter().step_by(step).for_each(|lineup| expect_few_spells(lineup));
}

#[test]
fn no_run_has_over_thirty_spells_in_a_sample_of_lineups() {
    expect_few_spells_in_lineups(19);
}

#[test]
#[ignore = "it takes minutes, so slow/lineups.sh runs it"]
fn no_run_has_over_thirty_spells_in_any_lineup() {
    expect_few_spells_in_lineups(1);
}
