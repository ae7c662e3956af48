// Says in words what happened to each pig, with the figures that a chart can't be read to.
import ./track { Track }
import ./units { Percent, show_metres }

pub fn describe(number: Int, track: Track) -> Text {
  (slip, drive) = (show_percent(track.pig.slip), show_percent(track.pig.drive))
  var text =
    "pig {number}: launched at {clock(track.start.time)}, with {slip} slip and {drive} drive\n"
  for stall in track.stalls() {
    period = "from {clock(stall.from.time)} to {clock(stall.to.time)}"
    text += "  stalls at {show_metres(stall.from.position)} {period}\n"
  }

  (position, when) = (show_metres(track.end.position), clock(track.end.time))
  text + match track.ending {
    :arrived => "  arrives at {when}"
    :out_of_time => "  is still in the line, at {position}, when the simulation ends at {when}"
    :no_flow => "  has no forward flow at {position} at {when}, and isn't followed further"
  }
}

fn show_percent(hundredths: Int) -> Text {
  "{Percent.units(hundredths).text().without_trailing_zeros()}%"
}

// Hours, minutes and seconds, to the nearest second.
fn clock(time: units.Time) -> Text {
  seconds = (time + units.micros_per_second / 2) / units.micros_per_second
  "{seconds / 3600}:{(seconds / 60 % 60).zero_pad(2)}:{(seconds % 60).zero_pad(2)}"
}

expect clock(3_599_500_000) == "1:00:00"
expect clock(360_061_499_999) == "100:01:01"
