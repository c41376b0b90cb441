#!/bin/sh
# Runs the drawn cases at their full size, and prints their figures. It takes a few minutes, so the
# gate leaves it out. Run it from the project's top, after any change to how clicks are scored.
set -eu

stet build --lib rust clicktrains.stet -o dist/rust
cargo test --offline --quiet --release --manifest-path hosts/rust/Cargo.toml --test figures \
  -- --ignored --nocapture
