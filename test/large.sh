#!/bin/sh
# Runs the built program, $PROGRAM, on a grid and a profile that are much finer than the picture.
set -eu

example=$(dirname "$0")/../example
sh "$example/simulate.sh" 2000 500 > flow.csv
awk 'BEGIN {
  print "distance_m,elevation_m"
  for (i = 0; i <= 200000; i++) printf "%.2f,%.3f\n", i * 0.08, 20 * sin(i / 8000)
}' > line.csv

# The flow is never below 1 m/s and the gradient never above 4%, so no pig may stall. The last is
# launched with 2 hours to go, into a flow that's at least 2 m/s and soon 2.5 m/s.
"$PROGRAM" line.csv flow.csv $(seq -f '--pig=%gm' 0 30 240) --width 4000 --height 3000 \
  -o chart.ppm 2> report
[ "$(grep -c 'arrives at' report)" -eq 9 ]
[ "$(grep -c 'stalls at' report)" -eq 0 ]
[ "$(wc -c < chart.ppm)" -eq $((17 + 4000 * 3000 * 3)) ]

# Rounding gives some segments 3.75%, where the line's steepest gradient is 3.125%. A pig with 3.2%
# drive in a flow of 1 m/s stalls on them, but not if slopes are judged over 10 m or more.
printf '%s\n' time_s,distance_m,holdup,velocity_m_s 0,0,0,1 0,16000,0,1 2e4,0,0,1 2e4,16000,0,1 \
  > steady.csv
for case in '0.08 unfinished,3.75' '10 clear,3.13' '100000000 clear,0'; do
  set -- $case
  "$PROGRAM" line.csv steady.csv --slope-over "$1" --plan 0,until=0,every=1,drive=3.2 \
    > table 2> report
  [ "$(tail -n 1 table | cut -d, -f 2,7)" = "$2" ]
done

# The widest and the tallest picture. One sample in the million is full, and it shows in both.
awk -F, -v OFS=, 'NR > 1 { $3 = NR == 500777 } 1' flow.csv > slug.csv
for size in '10000 400' '640 10000'; do
  set -- $size
  "$PROGRAM" line.csv slug.csv --width "$1" --height "$2" -o chart.ppm
  # Count the full pixels in the plot's columns, which leaves out the color bar.
  full=$(tail -c $(($1 * $2 * 3)) chart.ppm | od -An -v -tx1 -w3 |
    awk -v width="$1" '/0b 17 47/ && (NR - 1) % width < width - 110 { n++ } END { print n + 0 }')
  [ "$full" -eq 1 ]
done

# The most trials, on the fine grid. They're all clear but those within 100 m of the fixed pig.
awk 'NR % 100 == 2 || NR == 1' line.csv > coarser.csv
"$PROGRAM" coarser.csv flow.csv --pig 1h --plan 0,until=9999,every=1 -o chart.ppm > table 2> report
[ "$(wc -l < table)" -eq 10001 ]
[ "$(grep -Ec ',(clear,[0-9]+,16000,0,|meets,[0-9]+,16000,0,1),[0-9.]+$' table)" -eq 10000 ]
grep -q '^3600,meets,' table
[ "$(grep -c 'plan: clear from' report)" -eq 2 ]
