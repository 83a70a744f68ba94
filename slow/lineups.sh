#!/bin/sh
# Races all 6,720 of the coach's lineups, which takes a few minutes. Run it from the project's top,
# after any change to the tactics.
set -eu

stet build --lib rust sash.stet -o dist/rust
cargo test --offline --quiet --manifest-path hosts/rust/Cargo.toml --test spells -- --ignored
