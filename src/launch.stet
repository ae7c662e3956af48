// Reads a pig as it's given on the command line, as in 1h30m,slip=8,drive=2.5.
import time
import ./axis { Axis }
import ./pig { Drive, Pig, Slip }
import ./units { BadInput, Percent, Time }

// The pig has to be launched within the simulation's `times`.
pub fn parse(text: Str, times: Axis) -> Pig {
  claim if succeeds { times.first() <= result.launch <= times.last() }

  parts = text.split(',').list()
  launch =
    parse_time(parts[0].trim()) else fail refusal(text, "expected a time, such as 90s or 1h30m")
  if launch < times.first() or launch > times.last() {
    (first, last) = (units.show_seconds(times.first()), units.show_seconds(times.last()))
    fail refusal(text, "the simulation only runs from {first} to {last}")
  }

  var slip: Slip? = none, drive: Drive? = none
  for part in parts[1..] {
    match part.trim().cut('=') {
      ("slip", some(value)) if slip is none => {
        slip = parse_slip(value)
          else fail refusal(text, "slip is a percentage from 0 to 99.99, with two decimals at most")
      }
      ("drive", some(value)) if drive is none => {
        drive = parse_drive(value) else fail refusal(
          text,
          "drive is a percentage from 0 to 10000, with two decimals at most",
        )
      }
      else =>
        fail refusal(text, "only slip=PERCENT and drive=PERCENT can follow the time, once each")
    }
  }

  usual = Pig { launch }
  Pig { launch, slip: slip else usual.slip, drive: drive else usual.drive }
}

// A bare number is in seconds, as it is in the simulation's file.
fn parse_time(text: Str) -> Time? {
  if text.to_float() is some(seconds) { return units.time(try units.TimeInSeconds.of(seconds)) }
  if text.has(':') { return parse_clock(text) }
  Time.of((try time.parse_duration(text)).micros())
}

// Reads a time as reports print it, as in 1:30:00.
fn parse_clock(text: Str) -> Time? {
  [hours, minutes, seconds] = text.split(':').list() else return none
  whole_hours = i128(try hours.parse_digits(10))
  total = (whole_hours * 60 + (try parse_sixtieths(minutes))) * 60 + (try parse_sixtieths(seconds))
  Time.of(total * units.micros_per_second)
}

fn parse_sixtieths(text: Str) -> Int? {
  number = try text.parse_digits(10)
  if text.size == 2 and number < 60 { number } else { none }
}

fn parse_slip(text: Str) -> Slip? { Slip.of((try Percent.read(text.trim_suffix("%"))).units) }
fn parse_drive(text: Str) -> Drive? { Drive.of((try Percent.read(text.trim_suffix("%"))).units) }

fn refusal(text: Str, why: Str) -> BadInput { BadInput { message: "--pig {text}: {why}" } }
