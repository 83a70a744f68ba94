//! Runs the coach's program.

use std::{
    collections::HashMap,
    process::{Command, Stdio},
};

/// Returns what the program printed, or else its complaint.
fn coach(args: &[&str]) -> Result<String, String> {
    let output = Command::new(env!("CARGO_BIN_EXE_coach")).args(args).output().unwrap();
    let text = |bytes| String::from_utf8(bytes).unwrap();
    if output.status.success() {
        Ok(text(output.stdout))
    } else {
        Err(text(output.stderr))
    }
}

#[test]
fn races_the_lineup_that_is_named() {
    let report = coach(&["Hara", "Endo", "Ito", "Fujita", "Aoki"]).unwrap();
    assert!(report.starts_with("Leg 1, City: Hara\n"));
    assert!(report.contains("Leg 5, Home: Aoki\n"));
    assert!(report.contains("Yamabiko is sent off at 2:25:00.000"));
}

#[test]
fn explains_a_bad_lineup() {
    assert_eq!(
        coach(&["Ito", "Ito"]).unwrap_err(),
        "coach: Ito isn't on the roster, or is named twice\n"
    );
    assert_eq!(
        coach(&["Ito"]).unwrap_err(),
        "coach: the team at index 0 has a lineup of 1, and the course needs 5\n"
    );
}

#[test]
fn the_best_lineup_puts_the_climber_on_the_pass() {
    let report = coach(&["--best"]).unwrap();
    let lines: Vec<_> = report.lines().collect();
    assert_eq!(lines[0], "The best of 120 lineups:");

    let words: Vec<_> = lines[1].split_whitespace().collect();
    let (time, lineup) = (words[2], &words[3..]);
    assert_eq!(lineup[2], "Ito");

    // Racing that lineup by name gives the same time.
    let race = coach(lineup).unwrap();
    let final_row = race.lines().rfind(|line| line.contains("Kitaura")).unwrap();
    assert!(final_row.ends_with(time), "{final_row}");
}

#[test]
fn shows_where_a_runner_blew_up() {
    let report = coach(&[]).unwrap();
    let first_leg = report.split("Leg 2").next().unwrap();
    assert!(first_leg.contains("from     0 m  sheltering"));
    assert!(first_leg.contains("0 m  spent"));
}

#[test]
fn shiokaze_is_sent_off_twice_and_crosses_the_line_fifth_but_places_seventh() {
    let report = coach(&[]).unwrap();
    assert_eq!(report.matches("Shiokaze is sent off").count(), 2);

    let final_row = report.lines().rfind(|line| line.contains("Shiokaze")).unwrap();
    let words: Vec<_> = final_row.split_whitespace().collect();
    assert_eq!(words[..3], ["7", "5", "Shiokaze"]);
}

/// This is a record of what the library does, and not of what's right. It notices a change to the
/// tactics that breaks no rule. If that's meant, save the new output of `cargo run` over it.
#[test]
fn the_first_race_is_the_one_on_record() {
    assert_eq!(coach(&[]).unwrap(), include_str!("first_race.txt"));
}

/// Reads a printed time, such as 1:20:01.200, as milliseconds.
fn read_ms(time: &str) -> i64 {
    let seconds = time.split(':').fold(0.0, |sum, part| sum * 60.0 + part.parse::<f64>().unwrap());
    (seconds * 1000.0).round() as i64
}

#[test]
fn each_printed_total_is_the_sum_of_the_printed_leg_times() {
    let mut sums = HashMap::new();
    for leg in coach(&[]).unwrap().split_terminator("\n\n") {
        for row in leg.lines().skip_while(|line| !line.contains("total")).skip(1) {
            let words: Vec<_> = row.split_whitespace().collect();
            let sum = sums.entry(words[2].to_owned()).or_insert(0);
            *sum += read_ms(words[3]);
            assert_eq!(read_ms(words[4]), *sum, "{row}");
        }
    }
    assert_eq!(sums.len(), 8);
}

/// Runs the program with its output sent elsewhere, and returns its exit code and its complaint.
fn coach_into(sink: impl Into<Stdio>) -> (Option<i32>, String) {
    let output = Command::new(env!("CARGO_BIN_EXE_coach")).stdout(sink).output().unwrap();
    (output.status.code(), String::from_utf8(output.stderr).unwrap())
}

#[test]
fn stops_quietly_when_the_reader_has_gone() {
    let (reader, writer) = std::io::pipe().unwrap();
    drop(reader);
    assert_eq!(coach_into(writer), (Some(0), String::new()));
}

#[cfg(target_os = "linux")]
#[test]
fn explains_a_full_disk() {
    let full = std::fs::File::options().write(true).open("/dev/full").unwrap();
    let (code, complaint) = coach_into(full);
    assert_eq!(code, Some(1));
    assert!(complaint.starts_with("coach: No space left"), "{complaint}");
}

#[cfg(unix)]
#[test]
fn explains_a_name_that_is_not_utf8() {
    use std::{ffi::OsStr, os::unix::ffi::OsStrExt};

    // This is Ito with a circumflex, in Latin-1.
    let name = OsStr::from_bytes(b"It\xf4");
    let output = Command::new(env!("CARGO_BIN_EXE_coach")).arg(name).output().unwrap();
    assert_eq!(
        String::from_utf8(output.stderr).unwrap(),
        "coach: It\u{fffd} isn't on the roster, or is named twice\n"
    );
}
