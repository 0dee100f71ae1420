[package]
name = "review"
version = "0.1.0"
edition = "2021"

[dependencies]
stet_nudge = { path = "../../dist/rust" }
