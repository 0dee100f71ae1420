# What the scripts in test/ share. They start side by side, but take turns here, since they build
# into the same folder and other work would spoil the timed tests.
run_tests() {
  mkdir -p tmp
  exec 9> tmp/hosts.lock
  flock 9
  stet build --lib rust nudge.stet -o dist/rust
  cargo test --release --offline --quiet --manifest-path hosts/rust/Cargo.toml "$@"
}
