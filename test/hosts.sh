#!/bin/sh
# Builds the Rust crate, and runs the caller's tests and its demo. It runs in the package's folder.
set -e

stet build --lib rust travel_claims.stet -o dist/rust
export CARGO_TARGET_DIR=dist/target
cargo test --offline --quiet --manifest-path hosts/rust/Cargo.toml
cargo run --offline --quiet --manifest-path hosts/rust/Cargo.toml
