# Holdup Along The Line

This program is for flow-assurance engineers who plan pig runs through pipelines that carry both gas
and liquid. A *pig* is a plug that the flow pushes along the pipe, to sweep out liquid and deposits.
*Holdup* is the share of the pipe that's filled with liquid, and it tends to gather in the dips.

You give the program a line's elevation profile and the results of a flow simulation. It charts the
holdup, with distance across and time down, under a drawing of the profile. Over that it draws the
path of each pig that you launch, and shows where a climb stalls it. It can also find a launch time
at which a pig neither stalls nor meets another.

## Running it

From the project's top folder, these commands build the program and chart three pigs on the example
line:

    stet release -o out/holdup
    sh example/simulate.sh > /tmp/flow.csv    # made-up results for the example line
    out/holdup example/profile.csv /tmp/flow.csv -o /tmp/chart.ppm \
      --pig 0,drive=10 --pig 45m --pig 2h,slip=15,drive=3

Each `--pig` gives a launch time, and may set the pig's slip and drive, which are explained under
[The pigs](#the-pigs). Each pig's run is reported on standard error, under the number that it has on
the chart:

    pig 1: launched at 0:00:00, with 5% slip and 10% drive
      stalls at 13200 m from 2:14:45 to 3:47:00
      arrives at 4:19:12
    pig 2: launched at 0:45:00, with 5% slip and 5% drive
      stalls at 7200 m from 2:10:42 to 3:45:00
      stalls at 7700 m from 3:51:27 to 4:01:00
      arrives at 5:02:50
    pig 3: launched at 2:00:00, with 15% slip and 3% drive
      stalls at 3000 m from 2:58:49 to 3:27:00
      arrives at 5:26:12

The chart is saved in /tmp/chart.ppm, as a PPM picture in which wetter is darker. It's 1200 by 800
pixels unless you give `--width` and `--height`. Without `-o`, it goes to standard output.

| Exit code | What it means |
|-|-|
| 0 | Everything was written. |
| 1 | The chart, a plan's table or windows, a report or a warning couldn't be written. |
| 2 | The input or the options can't be used. |
| 141 | The chart went to standard output, and that was a closed pipe, as with `\| head`. There's no message. |

## The files

Both files are CSV with a header row. Any columns but these are ignored.

| File | Columns | Rows |
|-|-|-|
| Profile | `distance_m`, `elevation_m` | Points from the inlet to the outlet, with distance measured along the pipe |
| Simulation | `time_s`, `distance_m`, `holdup`, `velocity_m_s` | One for each pair of a time and a distance, in any order. The steps needn't be even |

Holdup is the liquid fraction, from 0 to 1. The velocity is that of the flow that drives the pig.

Distances are in metres, though route surveys often give kilometres. Two checks look for that
mistake, after rounding to millimetres:

- A profile is refused if the elevation changes, up or down, between two neighbouring points by more
  than the distance between them plus 1 m. The metre allows for a vertical riser whose figures were
  rounded. The first such segment is named.
- If the simulation's distances, from first to last, span more than twice the line's length, there's
  a warning on standard error. The chart is still drawn, the pigs are reported and the exit code is
  0, since you may be charting a part of a line.

These checks can't catch every wrong unit. If both files of a level line are in kilometres, you get
a wrong answer and no warning.

## The pigs

`--pig TIME[,slip=PERCENT][,drive=PERCENT]` launches a pig from the inlet. The time is on the
simulation's clock, in seconds or as in `1h30m` or `1:30:00`. Slip and drive are both 5 unless you
say.

- **Slip** is the share of the flow velocity that's lost through the bypass. With 5% slip, a pig
  moves at 1.9 m/s in a flow of 2 m/s. The flow at a pig is that of the nearest sample.
- **Drive** is the steepest gradient (rise over length of pipe) that the pig can climb in a flow of
  1 m/s. It grows with the square of the flow, so 5% drive climbs 20% at 2 m/s. On anything steeper
  the pig stalls until the flow rises enough. Stalls, and the climbs that cause them, are red.
- If the flow stops or reverses where the line doesn't climb, the pig's path ends at a cross, even
  if that's for just one sample, and its report says so. On a climb, the pig stalls and waits.

A pig's number is on its own path or beside it, on any side, with its middle within 30 pixels of
that path. It keeps clear of stalls, crosses, other numbers and other pigs' paths. Only where that
leaves no room, as when many pigs share a path, may it touch another's path. Only where there's
still no room does it go further off.

A pig's path is solid, so it can hide a thin slug of liquid that keeps pace with the pig. Chart
without that pig to see what its path covers.

## Fine surveys

Unless you say otherwise, each segment of the profile counts, however short, so rounding or noise in
a very fine survey can stall a pig. Elevations are rounded to the millimetre, which gives a steady
4.9% climb with a point every 0.25 m some segments of 5.2%. Those stall a pig that can climb 5%.

`--slope-over METRES` judges slopes over at least that length, for every pig, including those that a
plan tries. It may be from 1 mm to 100,000 km. Here's the example line with a point every metre, and
up to 20 mm of noise:

    sh example/survey.sh > /tmp/survey.csv
    out/holdup /tmp/survey.csv /tmp/flow.csv -o /tmp/chart.ppm --pig 3h,drive=3

The noise holds the pig:

    pig 1: launched at 3:00:00, with 5% slip and 3% drive
      stalls at 7712 m from 4:26:21 to 6:00:00
      is still in the line, at 7712 m, when the simulation ends at 6:00:00

With `--slope-over 10`, it arrives just as it does on the plain profile:

    pig 1: launched at 3:00:00, with 5% slip and 3% drive
      arrives at 5:24:31

- A segment that's at least that long keeps its own gradient. A shorter one takes the gradient of a
  stretch of that length, centred on its middle and kept inside the line. In forward flow, that's
  the gradient that the drive has to climb, and that a plan's `least_drive` is for.
- A pig never stalls on a segment that's level or falls as surveyed, however steep its stretch.
- The foot of a hill steepens over that length. So as the flow rises, a pig may creep up it in
  several stalls, where the plain profile has one.
- With no forward flow, the segment as surveyed decides whether a pig waits or ends at a cross. The
  chart and the check for kilometres use the profile as surveyed too.

**A real climb that's shorter than this length will seem gentler than it is,** so a pig that's shown
to pass it may really stall there. With `--slope-over 100`, a 10 m climb of 30% in a level line
counts as 3%. Choose the shortest length that evens out the noise.

## Planning a launch

`--plan TIME,until=TIME,every=TIME[,slip=PERCENT][,drive=PERCENT][,gap=METRES]` tries a launch at
the first time, and at each step up to and including `until`, for 10,000 trials at most. Each is
followed just as `--pig` would follow it. Pigs given by `--pig` are runs that are already fixed.

    out/holdup example/profile.csv /tmp/flow.csv -o /tmp/chart.ppm \
      --pig 45m --plan 0,until=4h30m,every=30m,drive=10,gap=500

The table goes to standard output, as CSV:

    launch_s,result,end_s,end_m,stalled_s,meets_pig,least_drive
    0,stalls,15552,16000,5535,,11.88
    1800,meets,17690,16000,7242,1,16.25
    3600,meets,17690,16000,3245,1,16.25
    5400,meets,17690,16000,251,1,11.98
    7200,meets,18234,16000,0,1,4.82
    9000,clear,18853,16000,0,,3.13
    10800,clear,19471,16000,0,,2.64
    12600,clear,20106,16000,0,,2.6
    14400,clear,21199,16000,0,,2.6
    16200,unfinished,21600,12824.999,0,,

| Column | What it holds |
|-|-|
| `result` | The first that applies of `meets`, `no_flow` (it ends at a cross), `unfinished` (the simulation ends first), `stalls` and `clear` |
| `end_s`, `end_m` | Where its path ends, with the time to the nearest second |
| `stalled_s` | The sum of its stalls, to the nearest second |
| `meets_pig` | The lowest number among the fixed pigs that it meets |
| `least_drive` | The least drive with which it would arrive without a stall, ignoring other pigs. It's empty if none would do |

A trial meets a fixed pig if they're ever less than `gap` apart while both are in the line. That's
100 m unless you say, and may be from 1 m to 100,000 km. A pig is in the line from its launch to its
arrival, and one that ends at a cross stays there until the simulation ends. Meeting changes
nobody's path.

A window is an unbroken run of clear trials. A fixed pig's launch between two trials breaks the run,
so no window holds one. The middle launch of the window with the most trials is chosen, and ties go
to the earlier. It's reported and drawn as the last pig, and the windows follow on standard error:

    pig 2: launched at 3:00:00, with 5% slip and 10% drive
      arrives at 5:24:31
    plan: clear from 2:30:00 to 4:00:00

With no window, that's `plan: no launch is clear`, and the exit code is still 0. A chart is only
made if there's `-o`, and it marks each window with a green bar beside the time axis.

**Launches between trials aren't checked,** even inside a window, so one of them may stall or meet a
pig. Use a shorter step, or plan just the time that you want. Fixed pigs aren't checked against each
other either.

## What's proved

The compiler proves the rules below. The proofs begin once the files and options have been read and
rounded, and end before any line is drawn or any text is written. So they cover the answers, and not
how those are printed or drawn.

**The input**
- A profile is accepted if it has two points or more at rising distances, and no segment is more
  than 1 m too short for its rise or fall. Its points are kept as they are. Any other profile gets
  no chart and no pig's run.
- Each segment has its own gradient if it's at least the `--slope-over` length, and otherwise that
  of its stretch, rounded as NOTES.md says. Working that out never panics. A length that's no longer
  than the shortest segment changes no gradient.
- A grid that's accepted has exactly the samples that it was given, each at its own time and
  distance.

**Every pig's run**
- A pig starts at the inlet at its launch time, never jumps or moves backwards, and never passes the
  end of the line.
- It's never faster than the flow of the nearest sample, with reverse flow counted as none. It moves
  at that flow less its slip, rounded up to a whole mm/s.
- It only pauses on a segment that climbs as surveyed. There it pauses just while there's no forward
  flow or the gradient is too steep for its drive.
- Its path ends only at the outlet, at the end of the simulation, or where there's neither forward
  flow nor a climb. Working it out always finishes, and never panics.
- Its list of stalls has exactly its pauses, in order. None is missed or split in two.

**A plan,** for the launches that it tries and not for those in between
- It has a trial for the first time and for each step up to `until`, in order, with its slip and
  drive.
- A trial's result is `meets` exactly when it comes closer than the gap to a fixed pig, at any
  microsecond when both are in the line. The lowest-numbered pig that it meets is named.
- It's `clear` exactly when it meets no pig, and arrives without a stall.
- With its least drive or more, a launch arrives without a stall, and with any less it doesn't. If
  it has no least drive, no allowed drive would do.
- The windows are exactly the runs of clear trials with no fixed pig's launch between them, in
  order. Until its times are rounded for printing, no window holds such a launch, even at its ends.
- The choice is the middle of the longest window, with ties to the earlier. A launch is chosen
  whenever one is clear, and it's always clear.

**The picture**
- Every distance and time maps to a pixel inside it, evenly and in order along each axis.
- A point of a path or a stall is placed inside it, and within a fiftieth of a pixel of its distance
  and time.
- When the holdup is painted, each sample on the plot gets a pixel that's at least as wet, up to
  full. So a slug isn't lost for being smaller than a pixel, though a pig's path, stall, cross or
  number may then be drawn over it.
- Holdup below 0 is held at 0 and above 1 at 1, and any other is left alone. Painting the plot only
  colors a holdup from 0 to 1, and never panics.

**The output**
- The chart and the table are only written after a check of where they're going.
- A run only succeeds if each of its writes to standard error did.

## What's only tested

Nothing in this list is proved, and nothing in the program has been compared with a real pig run.

- **Reading.** Tests cover reading the files and the options, and which segment a refusal names.
  They check that every full grid is accepted, that a grid has to cover the line, and that one over
  twice as long gets a warning.
- **`--slope-over`.** Tests check that the length that's read is the one that's used, and that one
  no longer than the shortest segment leaves the chart, table and report the same, byte for byte.
- **Plans.** Tests cover telling `no_flow`, `unfinished` and `stalls` apart, and adding up the
  stalls. They check that the `--pig` runs are the fixed pigs, and that the chosen launch is the one
  that's reported and drawn.
- **The holdup's colors.** Tests check that no pixel is wetter than it should be, that wetter looks
  darker, and that only pigs hide any holdup.
- **Drawing pigs.** Tests cover choosing a path's points and joining them, and where the numbers go.
  They check that numbers and stalls can be seen among other pigs, and that a chart's time grows in
  step with its pigs.
- **The rest of the picture.** Tests cover the labels, the legend, the windows' bars, the elevation
  strip and the PPM's bytes. They check that the axes span the whole line and the whole simulation.
- **Writing.** Tests cover the table's text, the reports' wording and the exit codes. They check
  that the chart never goes to an input or a terminal, and that the table never goes to an input or
  the chart's file.

Slopes, paths and meetings are also compared with stepped models. The plot's pixels are compared
with a plain model, on uneven grids that are longer and shorter than the line.

Two more things are checked at run time. The frames, ticks, labels and color bar have to stay inside
the picture, and the bar may only color a holdup from 0 to 1.
