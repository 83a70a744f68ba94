//! The coach's program. It races the lineup that's named, or else the roster's first five.
//! With `--best` it shortlists ten lineups, and tries them over a hundred days.

mod display;
mod meet;
mod search;

use meet::Athlete;
use std::io::{self, ErrorKind};
use std::{error::Error, process::ExitCode};

fn main() -> ExitCode {
    let args: Vec<String> =
        std::env::args_os().skip(1).map(|arg| arg.to_string_lossy().into_owned()).collect();
    let outcome = match args.as_slice() {
        [] => show_race(&meet::roster()[..meet::LEG_NAMES.len()]),
        [flag] if flag == "--best" => show_best(),
        names => pick(names).and_then(|lineup| show_race(&lineup)),
    };
    match outcome {
        Err(error) if !is_closed_pipe(error.as_ref()) => {
            eprintln!("coach: {error}");
            ExitCode::FAILURE
        }
        _ => ExitCode::SUCCESS,
    }
}

/// A reader such as `head` closes the pipe once it has all that it wants.
fn is_closed_pipe(error: &(dyn Error + 'static)) -> bool {
    error.downcast_ref::<io::Error>().is_some_and(|error| error.kind() == ErrorKind::BrokenPipe)
}

fn pick(names: &[String]) -> Result<Vec<Athlete>, Box<dyn Error>> {
    let mut bench = meet::roster();
    let mut lineup = Vec::new();
    for name in names {
        let at = bench.iter().position(|athlete| athlete.name == name);
        let at = at.ok_or_else(|| format!("{name} isn't on the roster, or is named twice"))?;
        lineup.push(bench.remove(at));
    }
    Ok(lineup)
}

fn show_race(lineup: &[Athlete]) -> Result<(), Box<dyn Error>> {
    let results = stet_sash::run_race(&meet::course(), &meet::field(lineup))?;
    display::print_race(&mut io::stdout(), lineup, &results)?;
    Ok(())
}

fn show_best() -> Result<(), Box<dyn Error>> {
    let roster = meet::roster();
    let candidates = search::try_the_shortlist(&roster)?;
    display::print_trial(&mut io::stdout(), &roster, &candidates)?;
    Ok(())
}
