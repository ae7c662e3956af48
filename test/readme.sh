#!/bin/sh
# Runs the built program, $PROGRAM, on README.md's examples. It starts in an empty folder.
set -eu

example=$(dirname "$0")/../example
sh "$example/simulate.sh" > flow.csv

# README.md gives the chart's usual size.
"$PROGRAM" "$example/profile.csv" flow.csv -o saved.ppm
[ "$(head -n 2 saved.ppm | tr '\n' ' ')" = 'P6 1200 800 ' ]
[ "$(wc -c < saved.ppm)" -eq $((16 + 1200 * 800 * 3)) ]

# README.md shows the reports of these three pigs.
"$PROGRAM" "$example/profile.csv" flow.csv -o three.ppm \
  --pig 0,drive=10 --pig 45m --pig 2h,slip=15,drive=3 2> report
sed -n '/^    pig 1: launched at 0:00:00,/,/^$/s/^    //p' "$example/../README.md" | cmp - report

# README.md shows this plan's table, and the end of its report.
"$PROGRAM" "$example/profile.csv" flow.csv -o planned.ppm \
  --pig 45m --plan 0,until=4h30m,every=30m,drive=10,gap=500 > table 2> report
sed -n '/^    launch_s,/,/^$/s/^    //p' "$example/../README.md" | cmp - table
grep -B 2 '^    plan: ' "$example/../README.md" | cut -c 5- > shown
tail -n 3 report | cmp - shown

# README.md shows that a survey's noise holds a pig, unless slopes are judged over 10 m.
sh "$example/survey.sh" > survey.csv
"$PROGRAM" survey.csv flow.csv -o noisy.ppm --pig 3h,drive=3 2> noisy
"$PROGRAM" survey.csv flow.csv -o judged.ppm --pig 3h,drive=3 --slope-over 10 2> judged
sed -n '/^    pig 1: .* 3% drive$/,/^$/s/^    //p' "$example/../README.md" > shown
cat noisy judged | cmp - shown
"$PROGRAM" "$example/profile.csv" flow.csv -o plain.ppm --pig 3h,drive=3 2> plain
cmp judged plain
