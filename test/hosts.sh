#!/bin/sh
# Builds the crate, and runs the Rust caller's tests and its example.
# It runs in the package's folder.
set -eu

stet build --lib rust contacts.stet -o dist/rust
cargo test --offline --quiet --release --manifest-path hosts/rust/Cargo.toml

# README.md shows the example and its output, each as the only block of its kind.
readme_block() {
  awk -v fence='```' -v kind="$1" '$0 == fence { on = 0 } on; $0 == fence kind { on = 1 }' README.md
}

readme_block rust | diff - hosts/rust/examples/first_merge.rs
mkdir -p tmp
cargo run --offline --quiet --release --manifest-path hosts/rust/Cargo.toml --example first_merge \
  > tmp/first_merge.txt
readme_block text | diff - tmp/first_merge.txt
