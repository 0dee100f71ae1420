#!/bin/sh
# Builds the library for Rust, and runs the caller's tests, but for the timed ones in steps.sh. It
# runs in the package's folder.
set -e

. hosts/rust/testing.sh
run_tests $(ls hosts/rust/tests | sed -n '/^steps\.rs$/d; s/\(.*\)\.rs$/--test \1/p')
