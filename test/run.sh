#!/bin/sh
# Runs the built program, $PROGRAM, in an empty folder.
set -eu

printf 'distance_m,elevation_m\n0,0\n1000,0\n2000,100\n' > line.csv
printf 'time_s,distance_m,holdup,velocity_m_s\n0,0,0,1\n0,2000,0,1\n3600,0,0,2\n3600,2000,1,2\n' > flow.csv
"$PROGRAM" line.csv flow.csv | grep -q '2 times'
"$PROGRAM" --help | grep -q usage
