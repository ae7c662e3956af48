# Notes

## Rules that must always hold
1. A pig never moves backwards, and never passes the end of the line. Its position is in whole
   millimetres.
2. A pig is never faster than the flow where it is. It moves at that flow less its slip.
3. A pig pauses only on a segment that climbs as surveyed, and only while the flow is too weak to
   push it up.
4. Every distance and time lands on a pixel inside the picture.
5. A pixel's holdup is held between none and full before it's colored.
6. A pocket of liquid never vanishes from the chart for being smaller than a pixel.
7. A profile with a segment that's more than 1 m too short for its rise or fall never gets a chart
   or a pig's report.
8. A launch that's called clear arrives without a stall, and never comes closer than the gap to a
   fixed pig.
9. With its least drive a launch arrives without a stall, and with any less it doesn't.
10. A `--slope-over` that's no longer than the shortest segment changes no chart, table or report.
11. No window holds a fixed pig's launch time.
12. Exit code 0 means that everything the run had to write was written.
13. Where there's room, each pig's number is on or beside its own path, and touches no other pig's.

## Other rules
These are the rules that neither SPEC.md nor README.md gives.

### Input
- Columns that aren't used may repeat a name, and needn't be UTF-8. A file is refused if it repeats
  a column that's used, is in UTF-16, isn't valid CSV, as when a quote is in an unquoted cell, or
  has a cell in a used column that isn't a finite number. Holdup outside 0 to 1 only gets a warning.
- So that the arithmetic stays exact, input is refused beyond 100,000 km, 1,000,000,000 s or
  1,000 m/s, or with a negative distance or time. That goes for a plan's step too. Slip is below
  100% and drive is up to 10,000%, with two decimal places at most.
- A profile whose distances don't increase is refused for that, even if an earlier segment is too
  short for its rise or fall.
- The grid has to reach to within one of its steps of each end of the line.
- A launch before the simulation's first time, or after its last, is refused.
- A time that's written as reports print it has whole hours, and then two digits each for minutes
  and seconds, both below 60.
- `--slope-over` and a plan's gap are bare numbers. If `--slope-over` is repeated, only the last is
  read, so an earlier one needn't be valid. A second `--plan` is refused.

### Rounding
- Input is rounded to the nearest millimetre, microsecond and mm/s, but a time with units, as in
  `1h30m`, is rounded down. `--slope-over` and a gap are rounded before their limits are checked.
- The stretch that gives a short segment its gradient has its start rounded down to a millimetre,
  and is the whole of a line that's shorter than it. The elevations at its ends are rounded to the
  nearest millimetre, with halves going to the higher.
- The time at which a pig enters a new segment or cell of the grid is rounded up to a microsecond.
  Travel of less than a millimetre is carried forward, and counts toward its speed and its distance
  from other pigs. So two pigs that would be exactly the gap apart can come a hair closer, and meet.
- Reports and windows give times to the nearest second, so a window's end may print as the launch of
  a fixed pig that's under a second outside it. The table's launch times are exact.

### Pigs
- Halfway between two samples, the later or further one gives the flow. At a point of the profile,
  the segment ahead gives the slope.
- Pigs don't affect the holdup or each other, so their paths may cross.
- A position in a report or the table is as the profile measures it, and not from the inlet.

### The chart
- The picture is from 640 by 400 to 10,000 by 10,000 pixels, with the same lettering at any size.
  Each axis has at least two numbers, and the left margin widens so that a long one isn't cut off.
- A pixel with samples in it shows the wettest of them. Any other is interpolated, for time first
  and then for distance. A sample beyond an end of the line counts as in the end pixel if it's
  within a pixel of that end, and none is nearer to it. Others beyond the ends have no pixel.
- A path is about 5 pixels wide. Stalls are drawn over every path, and crosses over every stall.
  Marks of one kind that are close together merge, and so do windows' bars.
- A window's bar is between the time axis and its numbers, and at least 3 pixels tall. The legend
  only explains the bar if there is one.
- Room for a pig's number is between the plot's sides, but may overhang its top or bottom. It's
  worked out in whole pixels, so a spot may be passed over if it only fits by a pixel or two. Pigs
  with shorter paths choose first. A number that goes further off keeps away from all paths if it
  can. In a full plot it stays by its own path, under the stalls, crosses and numbers that had room.

### Output
- Neither the chart nor the table is written to an input, and they never go to the same file, even
  /dev/null. The chart never goes to a terminal, and with `-o` any character device but /dev/null
  counts as one. The table may, even to one that an input is read from.
- The chart is written first, then the table, the pigs' reports, the windows, the warning about the
  line's length and the one about holdup. If anything can't be written, nothing after it is, and
  what came before it stays.
