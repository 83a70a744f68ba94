[package]
name = "coach"
version = "0.1.0"
edition = "2021"

[dependencies]
stet_sash = { path = "../../dist/rust" }
