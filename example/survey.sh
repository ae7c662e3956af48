#!/bin/sh
# Prints profile.csv as an inspection survey would give it, with a point every metre and up to 20 mm
# of noise. The noise is the same on every run.
set -eu

awk -F, '
function point(distance, elevation) {
  seed = seed * 16807 % 2147483647
  printf "%d,%.3f\n", distance, elevation + (seed % 41 - 20) / 1000
}

NR == 1 { print; seed = 1; next }
NR > 2 {
  for (at = from; at < $1; at++) point(at, height + ($2 - height) * (at - from) / ($1 - from))
}
{ from = $1; height = $2 }
END { point(from, height) }' "$(dirname "$0")/profile.csv"
