//! Prints a race or a trial from the coach's side.

use crate::meet::{Athlete, LEG_NAMES, TEAM_NAMES};
use crate::search::{Candidate, DAYS};
use std::fmt::Display;
use std::io::{self, Write};
use stet_sash::{LegResult, Move, Run};

pub fn print_race(
    out: &mut impl Write,
    lineup: &[Athlete],
    results: &[LegResult],
) -> io::Result<()> {
    for (index, leg) in results.iter().enumerate() {
        writeln!(out, "Leg {}, {}: {}", index + 1, LEG_NAMES[index], lineup[index].name)?;
        print_cutoffs(out, leg)?;
        print_spells(out, &leg.runs[0])?;
        print_splits(out, &leg.runs[0])?;
        print_standings(out, leg)?;
    }
    print_official_sheet(out, results)
}

fn print_cutoffs(out: &mut impl Write, leg: &LegResult) -> io::Result<()> {
    for (team, exchange) in TEAM_NAMES.iter().zip(&leg.exchanges) {
        if !exchange.is_sash_passed {
            let (left, late) = (exchange.left_ms, exchange.arrived_ms - exchange.left_ms);
            writeln!(
                out,
                "  {team} is sent off at {}, {} before the sash",
                clock(left),
                clock(late)
            )?;
        }
    }
    Ok(())
}

fn print_spells(out: &mut impl Write, run: &Run) -> io::Result<()> {
    for spell in &run.spells {
        writeln!(out, "  from {:5} m  {}", spell.from_m, describe(spell.r#move))?;
    }
    writeln!(out, "  out of the wind for {}% of the leg", run.sheltered_ms * 100 / run.time_ms)
}

fn describe(what: Move) -> &'static str {
    match what {
        Move::OwnPace => "own pace",
        Move::Sheltering => "sheltering",
        Move::Chasing => "chasing",
        Move::DroppingBack => "dropping back",
        Move::Spent => "spent",
        Move::Kicking => "kicking",
    }
}

fn print_splits(out: &mut impl Write, run: &Run) -> io::Result<()> {
    writeln!(out, "     km         time  reserve")?;
    for split in &run.splits {
        let behind = split.sheltered_by.map(|team| format!(", behind {}", TEAM_NAMES[team]));
        let doing = format!("{}{}", describe(split.r#move), behind.unwrap_or_default());
        let km = split.distance_m as f64 / 1000.0;
        let reserve_m = split.reserve_mm / 1000;
        writeln!(out, "  {km:5.1}  {:>11}  {reserve_m:5} m  {doing}", clock(split.elapsed_ms))?;
    }
    Ok(())
}

fn print_standings(out: &mut impl Write, leg: &LegResult) -> io::Result<()> {
    writeln!(out, "  place  road  team              leg        total")?;
    for standing in &leg.standings {
        writeln!(
            out,
            "  {:5}  {:4}  {:8}  {:>11}  {:>11}{}",
            standing.place,
            standing.road_place,
            TEAM_NAMES[standing.team],
            clock(leg.runs[standing.team].time_ms),
            clock(standing.time_ms),
            if standing.has_own_sash { "" } else { "  spare sash" },
        )?;
    }
    writeln!(out)
}

fn print_official_sheet(out: &mut impl Write, results: &[LegResult]) -> io::Result<()> {
    let last = results.last().expect("a race has a leg");
    writeln!(out, "Official results")?;
    writeln!(out, "  place  team    {}  team time", leg_columns(LEG_NAMES))?;
    for standing in &last.standings {
        let team = standing.team;
        let legs = results.iter().map(|leg| whole_clock(leg.official_times[team].leg_time_s));
        writeln!(
            out,
            "  {:5}  {:8}{}  {:>9}",
            standing.place,
            TEAM_NAMES[team],
            leg_columns(legs),
            whole_clock(last.official_times[team].team_time_s),
        )?;
    }
    Ok(())
}

fn leg_columns(cells: impl IntoIterator<Item = impl Display>) -> String {
    cells.into_iter().map(|cell| format!("  {cell:>8}")).collect()
}

pub fn print_trial(
    out: &mut impl Write,
    roster: &[Athlete],
    candidates: &[Candidate],
) -> io::Result<()> {
    writeln!(
        out,
        "The best {} on paper, tried for first place over {DAYS} days:",
        candidates.len()
    )?;
    for (rank, Candidate { paper_time_ms, report }) in (1..).zip(candidates) {
        let names: Vec<_> = report.lineup.iter().map(|&runner| roster[runner].name).collect();
        let places = (1..).zip(&report.days_in_place);
        let exchanges = LEG_NAMES.iter().zip(&report.days_sent_off).skip(1);
        let (faster, slower) = (report.days_faster_than_top, report.days_slower_than_top);

        writeln!(out, "\n{rank}. {}", names.join(" "))?;
        writeln!(out, "  paper time           {}", clock(*paper_time_ms))?;
        writeln!(out, "  mean time            {}", clock(report.mean_time_ms))?;
        writeln!(out, "  days on target       {}", report.days_on_target)?;
        writeln!(out, "  days in each place   {}", list_counts(places))?;
        writeln!(out, "  days sent off early  {}", list_counts(exchanges))?;
        writeln!(out, "  days with own sash   {}", report.days_with_own_sash)?;
        writeln!(out, "  days against no. 1   {faster} faster, {slower} slower")?;
    }
    Ok(())
}

fn list_counts<'a>(counts: impl Iterator<Item = (impl Display, &'a i64)>) -> String {
    counts.map(|(label, days)| format!("{label}: {days}")).collect::<Vec<_>>().join(", ")
}

/// Shows a time to the millisecond, which is what the totals and the places go by.
pub fn clock(ms: i64) -> String {
    format!("{}.{:03}", whole_clock(ms / 1000), ms % 1000)
}

/// Shows whole seconds, as 38:40 or 2:58:35.
fn whole_clock(time_s: i64) -> String {
    let (minutes, seconds) = (time_s / 60, time_s % 60);
    match minutes / 60 {
        0 => format!("{minutes}:{seconds:02}"),
        hours => format!("{hours}:{:02}:{seconds:02}", minutes % 60),
    }
}

#[test]
fn whole_seconds_are_padded_and_carry() {
    let shown = [0, 189, 2320, 3599, 3600, 10_715].map(whole_clock);
    assert_eq!(shown, ["0:00", "3:09", "38:40", "59:59", "1:00:00", "2:58:35"]);
}

#[test]
fn times_are_padded_and_carry() {
    assert_eq!(clock(61_020), "1:01.020");
    assert_eq!(clock(3_599_999), "59:59.999");
    assert_eq!(clock(3_600_000), "1:00:00.000");
}

/// Otherwise sums wouldn't add up, and teams with different places could show the same time.
#[test]
fn no_two_times_are_shown_alike() {
    let mut shown = std::collections::HashSet::new();
    for ms in (0..130_000).chain(3_590_000..3_670_000) {
        assert!(shown.insert(clock(ms)), "{ms} ms is shown as an earlier time, {}", clock(ms));
    }
}
