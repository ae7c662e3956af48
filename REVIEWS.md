# Reviews

## 2027-01-07, at 328ed34

**No bug found.** There are six cases for the owner to decide, below.

### What was tried
- **Answers.** 3,000 random lines, grids, fleets and plans, most with `--slope-over`, against a
  separate model in exact fractions. Every table and report matched, byte for byte.
- **Limits.** 4,000 charts with distances, elevations, times, flows and holdups at and near their
  limits, from spans of 1 mm and 1 microsecond up. None panicked or was refused.
- **Text.** Byte-order marks, line endings, blank rows, repeated and look-alike columns, quoted line
  breaks, a file given twice over, and odd numbers and times in cells and options. Each was read
  rightly or refused with a reason. One refusal isn't in NOTES.md: a 3 MB cell in an unused column
  is refused if a column's name is repeated, and accepted otherwise.
- **Files.** Links to an input, pipes, a full disk, closed output, files cut short, and the chart
  piped back in. No input was harmed, and a chart or table that couldn't be written gave exit 1.
- **Size,** on 4 cores. A grid of 8 million rows took 3 s, the largest picture 7 s and 1,000 pigs
  7 s. The slowest were 10,000 trials on a 200 km survey with a point every metre (73 s), and 200
  pigs on one path in a picture 4,000 wide (20 s).

### For the owner to decide
README.md or NOTES.md allows each of these, but each could mislead someone. The worst is first. "The
example" is example/profile.csv, with the output of example/simulate.sh.

1. **A profile that's cut short can get a clear launch, with no warning.** Keep the first 10 lines
   of the example's profile, so that it ends at 8500 m of 16,000 m. `--plan
   0,until=0,every=1,drive=10` then gives `clear`, with a least drive of 4.43. The whole line gives
   `stalls`, and 11.88. The warning only comes when less than half is left, and the pig's report
   says "arrives" without saying where. Should the warning come sooner, or the report say where?
2. **A window can run right across a fixed pig's launch.** On the example, `--pig 3h15m --plan
   2h30m,until=4h,every=30m` says `plan: clear from 2:30:00 to 4:00:00`, though a launch at 3:15:00
   meets pig 1. README.md warns that launches between trials aren't checked, but this clash is known
   from the command line. Should a window that holds a fixed launch be split, or get a warning?
3. **`--slope-over` can call a launch clear that the ticket's gradient would stall.** This is the
   open question in NOTES.md. Take the points (0, 0), (100, 0), (101, 0.5), (109, 0.5), (110, 1) and
   (200, 1), in a steady 1 m/s, with `--slope-over 10 --plan 0,until=0,every=1,drive=6`. It gives
   `clear`, with a least drive of 5. But the stretch from 100 m to 110 m climbs 10%, and only the
   level segment takes that gradient, so it's never counted. Should it be?
4. **A grid can cover half of the line, with no warning.** With the example's profile, a steady
   2 m/s that's sampled only at 0 m and 8000 m is accepted, since it's within one step of the
   outlet. `--pig 0` arrives at 2:20:21, with no sample for its last 8 km. Should a shortfall that
   large get a warning?
5. **Fixed pigs pass through each other without a word.** On the example, with `--pig 45m --pig
   1h,drive=30`, pig 2 runs through pig 1 while that's stalled at 7200 m, and both are reported to
   arrive. Should that get a warning?
6. **A stuck pig's number can land on another pig's path.** Take the points (0, 0), (10, 2) and
   (1000, 2), in a steady 1 m/s from 0 to 3000 s, with `--pig 0 --pig 980,drive=30`. Pig 1 never
   leaves the inlet, but its number, which is beside its stall, is squarely on pig 2's path. So the
   chart seems to show it arriving, though its report is right. A number also hides any small slug
   under it, even where there's no path. Should a number keep off other pigs' paths?
