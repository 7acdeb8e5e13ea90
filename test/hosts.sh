#!/bin/sh
set -e

# Builds the library as a crate, and runs the Rust caller's tests against it.
stet build --lib rust evidence.stet -o dist/rust
cargo test --offline --quiet --manifest-path hosts/rust/Cargo.toml

# Runs README.md's example, which has to print what README.md says it does.
block() { sed -n "/^\`\`\`$1\$/,/^\`\`\`\$/p" README.md | sed '1d;$d'; }
mkdir -p tmp/readme/src
cp hosts/rust/Cargo.toml tmp/readme/  # Its path to the crate works from there too.
block rust > tmp/readme/src/main.rs
cargo run --offline --quiet --manifest-path tmp/readme/Cargo.toml > tmp/readme/printed.txt
block text | diff - tmp/readme/printed.txt
