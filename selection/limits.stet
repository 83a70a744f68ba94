// The most that a shortlist or a trial can be asked for.

// The search keeps a time for every set of runners, so each one more would double its work.
pub const most_runners = 20

pub const most_lineups = 100
pub const most_days = 1_000
