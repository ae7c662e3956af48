#!/bin/sh
# Runs the built program, $PROGRAM, on the example. It starts in an empty folder.
set -eu

example=$(dirname "$0")/../example
sh "$example/simulate.sh" > flow.csv

"$PROGRAM" "$example/profile.csv" flow.csv -o saved.ppm
[ "$(head -n 2 saved.ppm | tr '\n' ' ')" = 'P6 1200 800 ' ]
[ "$(wc -c < saved.ppm)" -eq $((16 + 1200 * 800 * 3)) ]

# Standard output gets the same picture, and nothing else.
"$PROGRAM" "$example/profile.csv" flow.csv > printed.ppm
cmp saved.ppm printed.ppm

# An input isn't replaced through another name for it.
cp flow.csv kept.csv
ln -s flow.csv soft.ppm
ln flow.csv hard.ppm
for alias in soft.ppm hard.ppm; do
  status=0
  "$PROGRAM" "$example/profile.csv" flow.csv -o $alias 2> refusal || status=$?
  [ $status -eq 2 ]
  grep -q 'is an input' refusal
  cmp flow.csv kept.csv
done

# Nor is it written to through standard output.
status=0
"$PROGRAM" "$example/profile.csv" flow.csv >> flow.csv 2> refusal || status=$?
cmp flow.csv kept.csv
[ $status -eq 2 ]

# README.md shows this plan's table, and the end of its report.
"$PROGRAM" "$example/profile.csv" flow.csv -o planned.ppm \
  --pig 45m --plan 0,until=4h30m,every=30m,drive=10,gap=500 > table 2> report
sed -n '/^    launch_s,/,/^$/s/^    //p' "$example/../README.md" | cmp - table
grep -B 2 '^    plan: ' "$example/../README.md" | cut -c 5- > shown
tail -n 3 report | cmp - shown

# README.md shows that a survey's noise holds a pig, unless slopes are judged over 10 m.
sh "$example/survey.sh" > survey.csv
"$PROGRAM" survey.csv flow.csv -o noisy.ppm --pig 3h,drive=3 2> noisy
"$PROGRAM" survey.csv flow.csv -o judged.ppm --pig 3h,drive=3 --slope-over 10 2> judged
sed -n '/^    pig 1: .* 3% drive$/,/^$/s/^    //p' "$example/../README.md" > shown
cat noisy judged | cmp - shown
"$PROGRAM" "$example/profile.csv" flow.csv -o plain.ppm --pig 3h,drive=3 2> plain
cmp judged plain

# A window stops short of a fixed pig's launch, though the trials on both sides of it are clear.
"$PROGRAM" "$example/profile.csv" flow.csv --pig 3h15m --plan 2h30m,until=4h,every=30m \
  > table 2> report
[ "$(grep -c ',clear,' table)" -eq 4 ]
grep -q '^pig 2: launched at 2:30:00,' report
[ "$(sed -n 's/^plan: clear from //p' report | tr '\n' ,)" = '2:30:00 to 3:00:00,3:30:00 to 4:00:00,' ]
