# Passing the Sash
A library, called from Rust, that runs an ekiden: a long-distance road relay whose runners pass a cloth sash.
