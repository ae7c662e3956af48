// Says what happened to each pig and each trial, with the figures that a chart can't be read to.
import ./track { Track }
import ./trial { Trial }
import ./units { Percent, show_metres }
import ./window { Window }

pub fn describe(number: Int, track: Track) -> Text {
  (slip, drive) = (show_percent(track.pig.slip), show_percent(track.pig.drive))
  var text =
    "pig {number}: launched at {clock(track.start.time)}, with {slip} slip and {drive} drive\n"
  for stall in track.stalls() {
    period = "from {clock(stall.from.time)} to {clock(stall.to.time)}"
    text += "  stalls at {show_metres(stall.from.position)} {period}\n"
  }

  (position, when) = (show_metres(track.end.position), clock(track.end.time))
  text + match track.ending {
    :arrived => "  arrives at {when}"
    :out_of_time => "  is still in the line, at {position}, when the simulation ends at {when}"
    :no_flow => "  has no forward flow at {position} at {when}, and isn't followed further"
  }
}

pub fn describe_windows(windows: [Window]) -> Text {
  if windows.is_empty() { return "plan: no launch is clear" }
  windows.map(found => "plan: clear from {clock(found.opens)} to {clock(found.closes)}").join("\n")
}

// No cell needs quotes.
pub fn table_of(trials: [Trial]) -> Text {
  var text = "launch_s,result,end_s,end_m,stalled_s,meets_pig,least_drive\n"
  for tried in trials {
    cells: List<Text> = [
      units.as_seconds(tried.pig.launch),
      tried.outcome.name,
      "{nearest_second(tried.end.time)}",
      units.as_metres(tried.end.position),
      "{nearest_second(tried.stalled_micros)}",
      if tried.first_met is some(index) { "{index + 1}" } else { "" },
      if tried.least_drive is some(drive) { as_percent(drive) } else { "" },
    ]

    text += "{cells.join(",")}\n"
  }

  text
}

fn as_percent(hundredths: Int) -> Text { Percent.units(hundredths).text().without_trailing_zeros() }
fn show_percent(hundredths: Int) -> Text { "{as_percent(hundredths)}%" }

fn nearest_second(micros: Int) -> Int {
  (micros + units.micros_per_second / 2) / units.micros_per_second
}

// Hours, minutes and seconds, to the nearest second.
fn clock(time: units.Time) -> Text {
  seconds = nearest_second(time)
  "{seconds / 3600}:{(seconds / 60 % 60).zero_pad(2)}:{(seconds % 60).zero_pad(2)}"
}

expect clock(3_599_500_000) == "1:00:00"
expect clock(360_061_499_999) == "100:01:01"
