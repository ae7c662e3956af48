#!/bin/sh
# Prints a made-up simulation of profile.csv, for trying the chart. It isn't physics.
# Production is turned down in the second hour, liquid gathers in the dips, and a ramp-up in the
# fourth hour sweeps it out as slugs.
#
# usage: simulate.sh [DISTANCE_STEPS [TIME_STEPS]]
set -eu

awk -v columns="${1:-200}" -v rows="${2:-180}" '
function bump(x) { return x * x > 50 ? 0 : exp(-x * x) }
function ease(x) { return x < 0 ? 0 : x > 1 ? 1 : x * x * (3 - 2 * x) }

BEGIN {
  split("3.2 7.5 12.7", dip_km, " ")
  split("0.35 0.7 0.5", depth, " ")
  print "time_s,distance_m,holdup,velocity_m_s"
  for (row = 0; row <= rows; row++) {
    for (column = 0; column <= columns; column++) {
      hour = 6 * row / rows
      km = 16 * column / columns
      velocity = 2.1 - 1.1 * ease(hour - 0.8 - km / 60) + 1.5 * ease(hour - 3.3 - km / 40)
      holdup = 0.36 - 0.11 * velocity + 0.02 * sin(3 * km - 9 * hour)
      for (i = 1; i <= 3; i++) {
        swept = hour - 3.55 - dip_km[i] / 40
        gathered = depth[i] * (0.2 + 0.8 * ease((hour - 1) / 2.2))
        holdup += gathered * (1 - 0.85 * ease(2 * swept)) * bump((km - dip_km[i]) / 0.75)
        holdup += 0.8 * depth[i] * ease(2.5 * swept) * bump((km - dip_km[i] - 5 * swept) / 0.45)
      }
      printf "%.3f,%.3f,%.3f,%.3f\n", hour * 3600, km * 1000, (holdup > 1 ? 1 : holdup), velocity
    }
  }
}'
