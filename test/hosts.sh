#!/bin/sh
# Builds the Rust crate, and runs the caller's tests, its demo and the example in README.md. It runs
# in the package's folder.
set -e

stet build --lib rust travel_claims.stet -o dist/rust
export CARGO_TARGET_DIR=dist/target
cargo test --offline --quiet --manifest-path hosts/rust/Cargo.toml
cargo run --offline --quiet --manifest-path hosts/rust/Cargo.toml

# The example has to print what its comments say.
mkdir -p dist/readme/src
sed -n '/^```rust$/,/^```$/p' README.md | sed '1d;$d' > dist/readme/src/main.rs
sed 's/"expenses"/"readme"/' hosts/rust/Cargo.toml > dist/readme/Cargo.toml
cargo run --offline --quiet --manifest-path dist/readme/Cargo.toml > dist/readme/printed.txt
sed -n 's|.*println!.*; // ||p' dist/readme/src/main.rs | diff - dist/readme/printed.txt
