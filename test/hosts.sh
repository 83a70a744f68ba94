#!/bin/sh
# Builds the library as a crate, and runs the Rust caller's tests and examples against it.
set -eu

stet build --lib rust sash.stet -o dist/rust
cargo test --offline --quiet --manifest-path hosts/rust/Cargo.toml

# README.md shows each example in full, followed by what it prints.
for example in hosts/rust/examples/*.rs; do
  name=$(basename "$example" .rs)
  printed=$(cargo run --offline --quiet --manifest-path hosts/rust/Cargo.toml --example "$name")
  shown=$(printf '```rust\n%s\n```\n\nIt prints:\n\n```text\n%s\n```' "$(cat "$example")" "$printed")
  case $(cat README.md) in
    *"$shown"*) ;;
    *)
      printf 'README.md should have:\n%s\n' "$shown" >&2
      exit 1
      ;;
  esac
done
