#!/bin/sh
# Runs the built program, $PROGRAM, in an empty folder.
set -eu

printf 'distance_m,elevation_m\n0,0\n1000,0\n2000,100\n' > line.csv
"$PROGRAM" line.csv | grep -q '2000 m'
"$PROGRAM" --help | grep -q usage
