# Reviews

## 2027-01-07, at 2e80bed

A second review, mostly of the picture, since the first checked the tables and reports. **One bug
found,** and four more cases for the owner.

### The bug: a pig that stalls often has its number far from its path, even on another pig's
**Input.** A steady 6% climb, in a flow that surges:

    printf 'distance_m,elevation_m\n0,0\n10000,600\n' > climb.csv
    awk 'BEGIN {
      print "time_s,distance_m,holdup,velocity_m_s"
      for (t = 0; t <= 14400; t += 200)
        for (x = 0; x <= 10000; x += 10000) print t "," x ",0.3," (t % 400 ? 0.8 : 1.5)
    }' > surge.csv
    tmp/main climb.csv surge.csv -o chart.ppm --pig 1h --pig 0,drive=10

Pig 1 stalls 27 times and is still in the line at the end. Pig 2 arrives without a stall. The
reports say so, rightly.

**Right answer.** The 1 is on pig 1's path or next to it, and there's free room all along both
sides. NOTES.md says that a pig's number is on its path, and "if the path has no room, the number is
beside it".

**What it did.** The 1 is at pixel (877, 468), which is 7.9 km and 2:00:00, when pig 1 is at 2.6 km.
That's about 250 pixels from the nearest point of its path, and squarely on pig 2's. So the clear
path has both numbers, the stalling one has none, and the chart shows pig 1 arriving freely.

This isn't case 6 of the first review, where the number is beside its own pig, as NOTES.md allows.
It needs no second pig: with just `--pig 1h`, the number floats in an empty part of the plot. It
also happens to a pig that ends at a cross, and to one that arrives. For that, run the loop to 43200
by 60, with `t % 120`, and give just `--pig 1h`: the number is about 85 pixels above the path. Of
1,500 random charts of one pig, 59 had the number over 40 pixels from its path.

### What else was tried
- **Pixels.** In those 1,500 charts, in three sizes and on uneven grids, 300 pixels of each plot
  matched a separate model of the holdup's color. Each reported stall and cross was drawn at its
  place and time, and each pig had a number.
- **Text.** Repeated column names together with spaces, a byte-order mark, blank rows or bytes that
  aren't UTF-8, and 26 more ways to write a pig. None was misread.
- **Saving.** A refused or stopped run leaves the old chart whole, though one that's stopped while
  saving leaves a hidden `.saving~` file. Four runs at once to one file left one whole chart. A
  file's permissions and a dangling link are kept.
- **Size,** on 4 cores. 10,000 trials among 20 fixed pigs on the example's survey took 10 s. A
  noisy profile of a million points took 2 s. 24 pigs with 79,000 stalls in all took 1 s, or 13 s
  in a picture 10,000 wide.

### For the owner to decide
README.md or NOTES.md allows each of these. The worst is first. All use the output of
example/simulate.sh.

1. **`--slope-over` can hide a vertical riser, with no warning from the program.** Take the points
   (0, 0), (15970, 0) and (16000, 30), with `--plan 3h,until=3h,every=1`. With `--slope-over 10` the
   pig sticks at the riser, and needs a drive of 16. With 100 it's `clear`, and needs 4.8. The
   ticket asks for this and README.md warns of it, but a rise of 30 m is no survey's noise. Should a
   short segment that rises so far get a warning?
2. **A simulation that starts from rest can close a whole plan.** On the example's profile, `--pig
   0,drive=15 --plan 2h,until=4h,every=1h,drive=10` has three clear trials. Set the velocities at
   time 0 to 0, and pig 1 ends at a cross at the inlet, though the flow is back in a minute. Every
   trial then `meets` it. Should a pig wait at the inlet for the flow to start?
3. **Reports and warnings can be lost with exit 0.** With `--pig 45m -o chart.ppm 2> /dev/full`, the
   chart is saved and the report is lost. A lost chart or table gives exit 1. Should a lost report?
4. **A level line with both files in kilometres gets a wrong answer,** as README.md says. With the
   points (0, 0) and (16, 0), and the simulation's distances divided by 1,000, `--pig 0` "arrives at
   0:00:08", in place of 3:03:52. Should a line of only a few metres get a warning?

## 2027-01-07, at 328ed34

**No bug found.** There are six cases for the owner to decide, below.

### What was tried
- **Answers.** 3,000 random lines, grids, fleets and plans, most with `--slope-over`, against a
  separate model in exact fractions. Every table and report matched, byte for byte.
- **Limits.** 4,000 charts with distances, elevations, times, flows and holdups at and near their
  limits, from spans of 1 mm and 1 microsecond up. None panicked or was refused.
- **Text.** Byte-order marks, line endings, blank rows, repeated and look-alike columns, quoted line
  breaks, a file given twice over, and odd numbers and times in cells and options. Each was read
  rightly or refused with a reason. One refusal isn't in NOTES.md: a 3 MB cell in an unused column
  is refused if a column's name is repeated, and accepted otherwise.
- **Files.** Links to an input, pipes, a full disk, closed output, files cut short, and the chart
  piped back in. No input was harmed, and a chart or table that couldn't be written gave exit 1.
- **Size,** on 4 cores. A grid of 8 million rows took 3 s, the largest picture 7 s and 1,000 pigs
  7 s. The slowest were 10,000 trials on a 200 km survey with a point every metre (73 s), and 200
  pigs on one path in a picture 4,000 wide (20 s).

### For the owner to decide
README.md or NOTES.md allows each of these, but each could mislead someone. The worst is first. "The
example" is example/profile.csv, with the output of example/simulate.sh.

1. **A profile that's cut short can get a clear launch, with no warning.** Keep the first 10 lines
   of the example's profile, so that it ends at 8500 m of 16,000 m. `--plan
   0,until=0,every=1,drive=10` then gives `clear`, with a least drive of 4.43. The whole line gives
   `stalls`, and 11.88. The warning only comes when less than half is left, and the pig's report
   says "arrives" without saying where. Should the warning come sooner, or the report say where?
2. **A window can run right across a fixed pig's launch.** On the example, `--pig 3h15m --plan
   2h30m,until=4h,every=30m` says `plan: clear from 2:30:00 to 4:00:00`, though a launch at 3:15:00
   meets pig 1. README.md warns that launches between trials aren't checked, but this clash is known
   from the command line. Should a window that holds a fixed launch be split, or get a warning?
3. **`--slope-over` can call a launch clear that the ticket's gradient would stall.** This is the
   open question in NOTES.md. Take the points (0, 0), (100, 0), (101, 0.5), (109, 0.5), (110, 1) and
   (200, 1), in a steady 1 m/s, with `--slope-over 10 --plan 0,until=0,every=1,drive=6`. It gives
   `clear`, with a least drive of 5. But the stretch from 100 m to 110 m climbs 10%, and only the
   level segment takes that gradient, so it's never counted. Should it be?
4. **A grid can cover half of the line, with no warning.** With the example's profile, a steady
   2 m/s that's sampled only at 0 m and 8000 m is accepted, since it's within one step of the
   outlet. `--pig 0` arrives at 2:20:21, with no sample for its last 8 km. Should a shortfall that
   large get a warning?
5. **Fixed pigs pass through each other without a word.** On the example, with `--pig 45m --pig
   1h,drive=30`, pig 2 runs through pig 1 while that's stalled at 7200 m, and both are reported to
   arrive. Should that get a warning?
6. **A stuck pig's number can land on another pig's path.** Take the points (0, 0), (10, 2) and
   (1000, 2), in a steady 1 m/s from 0 to 3000 s, with `--pig 0 --pig 980,drive=30`. Pig 1 never
   leaves the inlet, but its number, which is beside its stall, is squarely on pig 2's path. So the
   chart seems to show it arriving, though its report is right. A number also hides any small slug
   under it, even where there's no path. Should a number keep off other pigs' paths?
