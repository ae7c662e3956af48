#!/bin/sh
# Runs the built program, $PROGRAM, on the example. It starts in an empty folder.
set -eu

example=$(dirname "$0")/../example
sh "$example/simulate.sh" > flow.csv

"$PROGRAM" "$example/profile.csv" flow.csv -o saved.ppm
[ "$(head -n 2 saved.ppm | tr '\n' ' ')" = 'P6 1200 800 ' ]
[ "$(wc -c < saved.ppm)" -eq $((16 + 1200 * 800 * 3)) ]

# Standard output gets the same picture, and nothing else.
"$PROGRAM" "$example/profile.csv" flow.csv > printed.ppm
cmp saved.ppm printed.ppm
