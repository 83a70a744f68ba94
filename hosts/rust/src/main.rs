//! The coach's program. It races the lineup that's named, or else the roster in its own order.
//! With `--best` it races every lineup, and lists the best.

mod display;
mod meet;
mod search;

use meet::Athlete;
use std::{error::Error, process::ExitCode};

fn main() -> ExitCode {
    let args: Vec<String> = std::env::args().skip(1).collect();
    let outcome = match args.as_slice() {
        [] => show_race(&meet::roster()),
        [flag] if flag == "--best" => show_best(),
        names => pick(names).and_then(|lineup| show_race(&lineup)),
    };
    if let Err(error) = outcome {
        eprintln!("coach: {error}");
        return ExitCode::FAILURE;
    }
    ExitCode::SUCCESS
}

fn pick(names: &[String]) -> Result<Vec<Athlete>, Box<dyn Error>> {
    let mut bench = meet::roster();
    let mut lineup = Vec::new();
    for name in names {
        let at = bench.iter().position(|athlete| athlete.name == name);
        let at = at.ok_or_else(|| format!("{name} isn't on the roster, or is named twice"))?;
        lineup.push(bench.remove(at));
    }
    Ok(lineup)
}

fn show_race(lineup: &[Athlete]) -> Result<(), Box<dyn Error>> {
    let results = stet_sash::run_race(&meet::course(), &meet::field(lineup))?;
    display::print_race(lineup, &results);
    Ok(())
}

fn show_best() -> Result<(), Box<dyn Error>> {
    let trials = search::try_every_lineup(&meet::roster())?;
    println!("The best of {} lineups:", trials.len());
    for trial in trials.iter().take(5) {
        let names: Vec<_> = trial.lineup.iter().map(|athlete| athlete.name).collect();
        let time = display::clock(trial.standing.time_ms);
        println!("  place {}  {time}  {}", trial.standing.place, names.join(" "));
    }
    Ok(())
}
