# Notes

## Open questions about the spec
- **What if the flow stops or reverses where the line doesn't climb?** The spec can't all hold
  there: a pig that moves outruns the flow, and one that waits pauses off a climb. So the pig's path
  ends at that point, and the chart and the report say so. On a climb the pig stalls and waits, and
  reverse flow counts as no flow. One sample of zero is enough to end a path. Should a pig wait out
  a shut-in anywhere instead?
- **Is slip a speed, or a share of the flow?** Here it's a share, below 100%. A fixed speed would
  stop a pig on level ground whenever the flow fell below it, which the spec rules out.
- **How does drive depend on the flow?** The spec doesn't say. Here the steepest gradient that a pig
  can climb grows with the square of the flow velocity, as the pressure drop across a bypass does.
- **Where does the flow velocity come from?** The spec only names holdup as an input. Here the
  simulation gives a velocity beside each holdup.
- **Should a finely surveyed profile be smoothed?** Here each segment counts, however short, and
  elevations are rounded to the millimetre. So a steady 4.9% climb with a point every 0.25 m has
  segments of 5.2%, and stalls a pig that can climb 5%. With a point every kilometre, the pig passes.
  The slope could be taken over a least length, such as the pig's.
- **Should holdup show through a pig's path?** Here the path is solid, and about 5 pixels wide. So a
  thin slug that keeps pace with a pig is hidden, until the chart is drawn without that pig.

## Rules that must always hold
1. A pig never moves backwards, and never passes the end of the line. Its position is in whole
   millimetres.
2. A pig is never faster than the flow where it is. It moves at that flow less its slip.
3. A pig pauses only on a segment that climbs, and only while the flow is too weak to push it up.
4. Every distance and time lands on a pixel inside the picture.
5. A pixel's holdup is held between none and full before it's colored.
6. A pocket of liquid never vanishes from the chart for being smaller than a pixel.
7. A profile with a segment that's more than 1 m too short for its rise or fall never gets a chart or
   a pig's report.

## Other rules
- Input is rounded to the nearest millimetre, microsecond and mm/s. Slip and drive take two decimal
  places.
- A pig's speed is rounded up to a whole mm/s, and the time at which it enters a new segment or cell
  of the grid is rounded up to a microsecond. Travel of less than a millimetre is carried forward,
  and counts toward its speed.
- Halfway between two samples, the later or further one gives the flow. At a point of the profile,
  the segment ahead gives the slope.
- A climb that's exactly as steep as the drive allows doesn't stall the pig.
- Pigs don't affect the holdup or each other, so their paths may cross. Stalls are drawn over every
  path, and crosses over every stall. Marks of one kind that are close together merge.
- A pig's number is on its path, clear of every stall, cross and other number. If the path has no
  room, the number is beside it. It's only covered if there's no room right across the plot.
- A launch before the simulation's first time, or after its last, is refused.
- A profile whose distances don't increase is refused for that, even if an earlier segment is too
  short for its rise or fall.
- The grid has to reach to within one of its steps of each end of the line. A sample beyond an
  end of the line counts as in the end pixel if it's within a pixel of that end, and none is nearer
  to it. Others beyond the ends have no pixel of their own.
- A pixel with samples in it shows the wettest of them. Any other is interpolated. That's done
  for time first, and then for distance.
- Columns that aren't used may repeat a name, and needn't be UTF-8. A file is refused if it repeats a
  column that's used, is in UTF-16, or isn't valid CSV, as when a quote is in an unquoted cell.
- Holdup outside 0 to 1 gets a warning. A cell that isn't a finite number is refused.
- Warnings come after the pigs' reports, and the one about the line's length comes first.
- So that the arithmetic stays exact, input is refused beyond 100,000 km, 1,000,000,000 s or
  1,000 m/s, or with a negative distance or time. Drive goes up to 10,000%.
- The picture is from 640 by 400 to 10,000 by 10,000 pixels. Its lettering stays the same size.
- Each axis has at least two numbers, and the left margin widens so that a long one isn't cut off.
- The chart is never written over an input, or to a terminal, whether by `-o` or by standard output.
  With `-o`, any character device but /dev/null counts as a terminal.
