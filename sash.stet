// Runs an ekiden: a road relay whose runners pass a cloth sash.
