#!/bin/sh
# Runs the built program, $PROGRAM, on the example, where a window once ran across a fixed pig's
# launch. The window has to stop short of it, though the trials on both sides of it are clear.
set -eu

example=$(dirname "$0")/../example
sh "$example/simulate.sh" > flow.csv

"$PROGRAM" "$example/profile.csv" flow.csv --pig 3h15m --plan 2h30m,until=4h,every=30m \
  > table 2> report
[ "$(grep -c ',clear,' table)" -eq 4 ]
grep -q '^pig 2: launched at 2:30:00,' report
[ "$(sed -n 's/^plan: clear from //p' report | tr '\n' ,)" = '2:30:00 to 3:00:00,3:30:00 to 4:00:00,' ]
