#!/bin/sh
# Builds the crate, and runs the Rust caller's tests. It runs in the package's folder.
set -eu

stet build --lib rust contacts.stet -o dist/rust
cargo test --offline --quiet --release --manifest-path hosts/rust/Cargo.toml
