#!/bin/sh
# Builds the library for Rust, and runs the timed tests. It runs in the package's folder.
set -e

. hosts/rust/testing.sh
run_tests --test steps
