#!/bin/sh
# Runs the benchmark, whose checksum sums up the sideways commands of a whole weld.
set -eu

work=$(mktemp -d)
trap 'rm -rf "$work"' EXIT

stet build bench/main.stet -o "$work/bench"
"$work/bench" > "$work/printed"
cat "$work/printed"
grep -qx 'checksum 529198083' "$work/printed"
