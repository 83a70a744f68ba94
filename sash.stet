// Runs an ekiden: a road relay whose runners pass a cloth sash.
//
// `run_race` runs one race. `shortlist` lists the lineups that are best on paper, `run_trial`
// compares lineups over many days, and `replay` gives the race for one of those days.
//
// Teams, runners and legs are known by their positions in the caller's lists, counted from 0.

// The library is built from this file. Each import brings in one of those calls.
import ./race/relay           // run_race
import ./selection/days       // replay
import ./selection/shortlist  // shortlist
import ./selection/trial      // run_trial
