# Notes

## Rules that must always hold
1. A pig never moves backwards, and never passes the end of the line. Its position is in whole
   millimetres.
2. A pig is never faster than the flow where it is. It moves at that flow less its slip.
3. A pig pauses only on a segment that climbs as surveyed, and only while the flow is too weak to
   push it up.
4. Every distance and time lands on a pixel inside the picture.
5. A pixel's holdup is held between none and full before it's colored.
6. A pocket of liquid never vanishes from the chart for being smaller than a pixel.
7. A profile with a segment that's more than 1 m too short for its rise or fall never gets a chart
   or a pig's report.
8. A launch that's called clear arrives without a stall, and never comes closer than the gap to a
   fixed pig.
9. With its least drive a launch arrives without a stall, and with any less it doesn't.
10. A `--slope-over` that's no longer than the shortest segment changes no chart, table or report.
11. No window holds a fixed pig's launch time.
12. Exit code 0 means that everything the run had to write was written.
13. Where there's room, each pig's number is on or beside its own path, and touches no other pig's.

## Other rules
- Slip is a share of the flow, below 100%, and not a speed.
- The steepest gradient that a pig can climb grows with the square of the flow velocity.
- The flow velocity comes from the simulation's column, beside each holdup.
- Where there's no forward flow and no climb, the pig's path ends at a cross, even for one sample,
  and the report says so. On a climb the pig stalls and waits. Reverse flow counts as no flow.
- Each segment of the profile has its own gradient, however short, unless it's shorter than
  `--slope-over`. Then it takes that of a stretch of that length, centred on its middle. The
  stretch's start is rounded down to a millimetre, and it slides to stay inside the line, or is the
  whole of a shorter line. The elevations at its ends are rounded to the nearest millimetre, with
  halves going to the higher.
- That gradient only counts in forward flow. With none, the segment as surveyed decides between a
  stall and a cross. On a segment that's level or falls as surveyed it never counts, even for
  `least_drive`.
- `--slope-over` is a bare number, which is rounded before its limits are checked. If it's repeated,
  only the last is read, so an earlier one needn't be valid.
- A pig's path is solid, and about 5 pixels wide. Holdup doesn't show through it.
- Input is rounded to the nearest millimetre, microsecond and mm/s. Slip and drive take two decimal
  places.
- A pig's speed is rounded up to a whole mm/s, and the time at which it enters a new segment or cell
  of the grid is rounded up to a microsecond. Travel of less than a millimetre is carried forward,
  and counts toward its speed.
- Halfway between two samples, the later or further one gives the flow. At a point of the profile,
  the segment ahead gives the slope.
- A climb that's exactly as steep as the drive allows doesn't stall the pig.
- Pigs don't affect the holdup or each other, so their paths may cross. Stalls are drawn over every
  path, and crosses over every stall. Marks of one kind that are close together merge.
- Pigs with shorter paths have the first choice of a spot for their numbers. Room is worked out in
  whole pixels, so a spot may be passed over if it only fits by a pixel or two.
- Room for a number is between the plot's sides, but may overhang its top or bottom. A number that
  goes further off keeps away from all paths if it can. If the plot is full, the number is by its
  own path, under the stalls, the crosses and the numbers that found room.
- A launch before the simulation's first time, or after its last, is refused.
- A profile whose distances don't increase is refused for that, even if an earlier segment is too
  short for its rise or fall.
- The grid has to reach to within one of its steps of each end of the line. A sample beyond an
  end of the line counts as in the end pixel if it's within a pixel of that end, and none is nearer
  to it. Others beyond the ends have no pixel of their own.
- A pixel with samples in it shows the wettest of them. Any other is interpolated. That's done
  for time first, and then for distance.
- Columns that aren't used may repeat a name, and needn't be UTF-8. A file is refused if it repeats
  a column that's used, is in UTF-16, or isn't valid CSV, as when a quote is in an unquoted cell.
- Holdup outside 0 to 1 gets a warning. A cell that isn't a finite number is refused.
- Warnings come after the pigs' reports, and the one about the line's length comes first.
- So that the arithmetic stays exact, input is refused beyond 100,000 km, 1,000,000,000 s or
  1,000 m/s, or with a negative distance or time. Drive goes up to 10,000%.
- The picture is from 640 by 400 to 10,000 by 10,000 pixels. Its lettering stays the same size.
- Each axis has at least two numbers, and the left margin widens so that a long one isn't cut off.
- The chart is never written over an input, or to a terminal, whether by `-o` or by standard output.
  With `-o`, any character device but /dev/null counts as a terminal.
- A time that's written as reports print it has whole hours, and then two digits each for minutes
  and seconds, both below 60. One with units, as in `1h30m`, is rounded down to a microsecond.
- A plan's first time comes before its settings. Its step is a time like any other, so it goes up to
  1,000,000,000 s. Its gap is a bare number, which is rounded before its limits are checked.
- Pigs are compared at every microsecond, and travel of less than a millimetre counts. Pigs that are
  exactly the gap apart don't meet, but rounding a time up can bring such a pair a hair closer, and
  then they do.
- A trial that ends at a cross stays there for the meeting check, just as a fixed pig does.
- A trial's `end_m` is as the profile measures it, and not from the inlet.
- A window's times are printed to the nearest second, as in a pig's report, so an end may print as
  the launch of a fixed pig that's under a second outside it. The table's are exact.
- A window is a green bar between the time axis and its numbers, at least 3 pixels tall. Bars that
  are close together merge. The legend only explains the bar if there is one.
- The table is never written to an input or to the chart's file, even if that's /dev/null. It may go
  to a terminal, even one that an input is read from.
- The chart is written first, then the table, and then the reports. If anything can't be written,
  nothing after it is, and what came before it stays.
