//! Runs the coach's program.

#[allow(dead_code)]
#[path = "../src/meet.rs"]
mod meet;

use std::{
    collections::HashMap,
    process::{Command, Stdio},
};

/// Returns what the program printed, or else its complaint.
fn coach(args: &[&str]) -> Result<String, String> {
    let output = Command::new(env!("CARGO_BIN_EXE_coach")).args(args).output().unwrap();
    let text = |bytes| String::from_utf8(bytes).unwrap();
    if output.status.success() {
        Ok(text(output.stdout))
    } else {
        Err(text(output.stderr))
    }
}

#[test]
fn races_the_lineup_that_is_named() {
    let report = coach(&["Hara", "Endo", "Ito", "Fujita", "Aoki"]).unwrap();
    assert!(report.starts_with("Leg 1, City: Hara\n"));
    assert!(report.contains("Leg 5, Home: Aoki\n"));
    assert!(report.contains("Yamabiko is sent off at 2:25:00.000"));
}

#[test]
fn explains_a_bad_lineup() {
    assert_eq!(
        coach(&["Ito", "Ito"]).unwrap_err(),
        "coach: Ito isn't on the roster, or is named twice\n"
    );
    assert_eq!(
        coach(&["Ito"]).unwrap_err(),
        "coach: the team at index 0 has a lineup of 1, and the course needs 5\n"
    );
}

#[test]
fn a_substitute_can_be_named() {
    let report = coach(&["Kato", "Mori", "Noda", "Fujita", "Endo"]).unwrap();
    assert!(report.contains("Leg 3, Pass: Noda\n"));
}

/// It's one test because `--best` runs a thousand races.
#[test]
fn the_best_lineup_puts_the_climber_on_the_pass_and_is_shown_with_its_own_figures() {
    let report = coach(&["--best"]).unwrap();
    let blocks: Vec<Vec<_>> = report.split("\n\n").map(|block| block.lines().collect()).collect();
    assert_eq!(blocks[0], ["The best 10 on paper, tried for first place over 100 days:"]);
    assert_eq!(blocks.len(), 11);
    assert_eq!(blocks[1][0].split(' ').nth(3), Some("Ito"));

    // The trial changes the shortlist's order, and each paper time has to move with its lineup.
    let roster = meet::roster();
    let squad: Vec<_> = roster.iter().map(|athlete| athlete.runner).collect();
    let picks = stet_sash::shortlist(&meet::course(), &squad, 10, &[]).unwrap();
    let pick_for = |block: &[&str]| {
        let position = |name| roster.iter().position(|athlete| athlete.name == name).unwrap();
        let lineup: Vec<_> = block[0].split(' ').skip(1).map(position).collect();
        picks.iter().find(|pick| pick.lineup == lineup).unwrap()
    };
    let last_time = |line: &str| read_ms(line.rsplit(' ').next().unwrap());
    for block in &blocks[1..] {
        assert_eq!(last_time(block[1]), pick_for(block).paper_time_ms);
    }

    // Trying just the first and the third gives the figures that are shown for the third.
    let trial = stet_sash::Trial {
        wind_spread_mm_per_s: meet::WIND_SPREAD_MM_PER_S,
        ..stet_sash::Trial::with_defaults(meet::course(), squad, meet::rivals(), 100, 2027, 1)
    };
    let lineups = [1, 3].map(|rank| pick_for(&blocks[rank]).lineup.clone());
    let third = &stet_sash::run_trial(&trial, &lineups).unwrap()[1];
    let counts = |line: &str| -> Vec<i64> {
        line[23..].split([' ', ',']).filter_map(|word| word.parse().ok()).collect()
    };
    assert_eq!(last_time(blocks[3][2]), third.mean_time_ms);
    assert_eq!(counts(blocks[3][3]), [third.days_on_target]);
    assert_eq!(counts(blocks[3][4]), third.days_in_place);
    assert_eq!(counts(blocks[3][5]), third.days_sent_off[1..]);
    assert_eq!(counts(blocks[3][6]), [third.days_with_own_sash]);
    assert_eq!(counts(blocks[3][7]), [third.days_faster_than_top, third.days_slower_than_top]);
}

#[test]
fn shows_where_a_runner_blew_up() {
    let report = coach(&[]).unwrap();
    let first_leg = report.split("Leg 2").next().unwrap();
    assert!(first_leg.contains("from     0 m  sheltering"));
    assert!(first_leg.contains("0 m  spent"));
}

#[test]
fn shiokaze_is_sent_off_twice_and_crosses_the_line_fifth_but_places_sixth() {
    let report = coach(&[]).unwrap();
    assert_eq!(report.matches("Shiokaze is sent off").count(), 2);

    let (legs, _) = report.split_once("Official results\n").unwrap();
    let final_row = legs.lines().rfind(|line| line.contains("Shiokaze")).unwrap();
    let words: Vec<_> = final_row.split_whitespace().collect();
    assert_eq!(words[..3], ["6", "5", "Shiokaze"]);
}

/// This is a record of what the library does, and not of what's right. It notices a change to the
/// tactics that breaks no rule. If that's meant, save the new output of `cargo run` over it.
#[test]
fn the_first_race_is_the_one_on_record() {
    assert_eq!(coach(&[]).unwrap(), include_str!("first_race.txt"));
}

/// Reads a printed time, such as 1:20:01.200, as milliseconds.
fn read_ms(time: &str) -> i64 {
    let seconds = time.split(':').fold(0.0, |sum, part| sum * 60.0 + part.parse::<f64>().unwrap());
    (seconds * 1000.0).round() as i64
}

#[test]
fn each_printed_total_is_the_sum_of_the_printed_leg_times() {
    let mut sums = HashMap::new();
    for leg in coach(&[]).unwrap().split_terminator("\n\n") {
        for row in leg.lines().skip_while(|line| !line.contains("total")).skip(1) {
            let words: Vec<_> = row.split_whitespace().collect();
            let sum = sums.entry(words[2].to_owned()).or_insert(0);
            *sum += read_ms(words[3]);
            assert_eq!(read_ms(words[4]), *sum, "{row}");
        }
    }
    assert_eq!(sums.len(), 8);
}

#[test]
fn the_official_sheet_follows_the_final_standings_and_each_row_adds_up() {
    for names in [&[][..], &["Kato", "Mori", "Noda", "Fujita", "Endo"]] {
        let report = coach(names).unwrap();
        let (legs, sheet) = report.split_once("Official results\n").unwrap();
        let standings: Vec<_> = legs.split_terminator("\n\n").map(rows_of_table).collect();
        let rows = rows_of_table(sheet);
        assert_eq!(rows.len(), 8);

        for (row, last) in rows.iter().zip(&standings[4]) {
            let [place, team, leg_times @ .., team_time] = &row[..] else { panic!("{row:?}") };
            assert_eq!((*place, *team, leg_times.len()), (last[0], last[2], 5));
            assert!((0..1000).contains(&(read_ms(team_time) - read_ms(last[4]))), "{row:?}");
            assert_eq!(read_ms(team_time), leg_times.iter().map(|time| read_ms(time)).sum());

            for (time, leg) in leg_times.iter().zip(&standings) {
                let exact = leg.iter().find(|exact| exact[2] == *team).unwrap()[3];
                assert!((read_ms(time) - read_ms(exact)).abs() < 1000, "{time} for {exact}");
            }
        }
    }
}

/// Returns the words of each row under the heading that begins with "place".
fn rows_of_table(block: &str) -> Vec<Vec<&str>> {
    let rows = block.lines().skip_while(|line| !line.starts_with("  place")).skip(1);
    rows.map(|row| row.split_whitespace().collect()).collect()
}

/// Runs the program with its output sent elsewhere, and returns its exit code and its complaint.
fn coach_into(sink: impl Into<Stdio>) -> (Option<i32>, String) {
    let output = Command::new(env!("CARGO_BIN_EXE_coach")).stdout(sink).output().unwrap();
    (output.status.code(), String::from_utf8(output.stderr).unwrap())
}

#[test]
fn stops_quietly_when_the_reader_has_gone() {
    let (reader, writer) = std::io::pipe().unwrap();
    drop(reader);
    assert_eq!(coach_into(writer), (Some(0), String::new()));
}

#[cfg(target_os = "linux")]
#[test]
fn explains_a_full_disk() {
    let full = std::fs::File::options().write(true).open("/dev/full").unwrap();
    let (code, complaint) = coach_into(full);
    assert_eq!(code, Some(1));
    assert!(complaint.starts_with("coach: No space left"), "{complaint}");
}

#[cfg(unix)]
#[test]
fn explains_a_name_that_is_not_utf8() {
    use std::{ffi::OsStr, os::unix::ffi::OsStrExt};

    // This is Ito with a circumflex, in Latin-1.
    let name = OsStr::from_bytes(b"It\xf4");
    let output = Command::new(env!("CARGO_BIN_EXE_coach")).arg(name).output().unwrap();
    assert_eq!(
        String::from_utf8(output.stderr).unwrap(),
        "coach: It\u{fffd} isn't on the roster, or is named twice\n"
    );
}
