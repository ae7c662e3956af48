// Reads the options that say how pigs are run, such as a pig's 1h30m,slip=8,drive=2.5.
import time
import ./axis { Axis }
import ./meeting { Gap }
import ./pig { Drive, Pig, Slip }
import ./plan { Plan, Step, max_trials }
import ./slope { Length }
import ./units { BadInput, Percent, Time }

// The pig has to be launched within the simulation's `times`.
pub fn parse(text: Str, times: Axis) -> Pig {
  claim if succeeds { times.first() <= result.launch <= times.last() }

  read_pig(text, times) catch e { fail refusal("--pig {text}: {e.message}") }
}

// So do all of a plan's trials.
pub fn parse_plan(text: Str, times: Axis) -> Plan {
  read_plan(text, times) catch e { fail refusal("--plan {text}: {e.message}") }
}

pub fn parse_slope_over(given: Str?) -> Length {
  text = given else return slope.as_surveyed
  parse_length(text)
    else fail refusal("--slope-over {text}: expected a number of metres from 0.001 to 100,000,000")
}

fn read_pig(text: Str, times: Axis) -> Pig {
  parts = text.split(',').list()
  launch = read_launch(parts[0].trim(), times)
  var slip: Slip? = none, drive: Drive? = none
  for part in parts[1..] {
    match part.trim().cut('=') {
      ("slip", some(value)) if slip is none => slip = read_slip(value)
      ("drive", some(value)) if drive is none => drive = read_drive(value)
      else => fail refusal("only slip=PERCENT and drive=PERCENT can follow the time, once each")
    }
  }

  pig_with(launch, slip, drive)
}

fn read_plan(text: Str, times: Axis) -> Plan {
  parts = text.split(',').list()
  launch = read_launch(parts[0].trim(), times)
  var until: Time? = none, step: Step? = none, gap: Gap? = none
  var slip: Slip? = none, drive: Drive? = none
  for part in parts[1..] {
    match part.trim().cut('=') {
      ("until", some(value)) if until is none => until = read_launch(value, times)
      ("every", some(value)) if step is none => step = read_step(value)
      ("slip", some(value)) if slip is none => slip = read_slip(value)
      ("drive", some(value)) if drive is none => drive = read_drive(value)
      ("gap", some(value)) if gap is none => gap = read_gap(value)
      else =>
        fail refusal("only until=, every=, slip=, drive= and gap= can follow the time, once each")
    }
  }

  last = until else fail refusal("until=TIME is missing")
  if last < launch { fail refusal("until is before the first time") }
  wanted = Plan {
    first: pig_with(launch, slip, drive),
    until: last,
    step: step else fail refusal("every=TIME is missing"),
    gap: gap else plan.usual_gap,
  }

  if wanted.trial_count() > max_trials {
    (count, limit) = (wanted.trial_count().with_commas(), max_trials.with_commas())
    fail refusal("that's {count} trials, and the most is {limit}")
  }

  wanted
}

fn pig_with(launch: Time, slip: Slip?, drive: Drive?) -> Pig {
  usual = Pig { launch }
  Pig { launch, slip: slip else usual.slip, drive: drive else usual.drive }
}

fn read_launch(text: Str, times: Axis) -> Time {
  launch = parse_time(text) else fail refusal("expected a time, such as 90s or 1h30m")
  if launch < times.first() or launch > times.last() {
    (first, last) = (units.show_seconds(times.first()), units.show_seconds(times.last()))
    fail refusal("the simulation only runs from {first} to {last}")
  }

  launch
}

fn read_step(text: Str) -> Step {
  parse_step(text) else fail refusal("every is a time from 0.000001 s to 1,000,000,000 s")
}

fn read_slip(text: Str) -> Slip {
  parse_slip(text)
    else fail refusal("slip is a percentage from 0 to 99.99, with two decimals at most")
}

fn read_drive(text: Str) -> Drive {
  parse_drive(text)
    else fail refusal("drive is a percentage from 0 to 10000, with two decimals at most")
}

fn read_gap(text: Str) -> Gap {
  parse_gap(text) else fail refusal("gap is a number of metres from 1 to 100,000,000")
}

// A bare number is in seconds, as it is in the simulation's file.
fn parse_time(text: Str) -> Time? {
  if text.to_float() is some(seconds) { return units.time(try units.TimeInSeconds.of(seconds)) }
  if text.has(':') { return parse_clock(text) }
  Time.of((try time.parse_duration(text)).micros())
}

// Reads a time as reports print it, as in 1:30:00.
fn parse_clock(text: Str) -> Time? {
  [hours, minutes, seconds] = text.split(':').list() else return none
  whole_hours = i128(try hours.parse_digits(10))
  total = (whole_hours * 60 + (try parse_sixtieths(minutes))) * 60 + (try parse_sixtieths(seconds))
  Time.of(total * units.micros_per_second)
}

fn parse_sixtieths(text: Str) -> Int? {
  number = try text.parse_digits(10)
  if text.size == 2 and number < 60 { number } else { none }
}

fn parse_step(text: Str) -> Step? { Step.of(try parse_time(text)) }
fn parse_slip(text: Str) -> Slip? { Slip.of((try Percent.read(text.trim_suffix("%"))).units) }
fn parse_drive(text: Str) -> Drive? { Drive.of((try Percent.read(text.trim_suffix("%"))).units) }
fn parse_gap(text: Str) -> Gap? { Gap.of(try parse_length(text)) }

fn parse_length(text: Str) -> Length? {
  metres = try text.to_float()
  Length.of(try (metres * F64(units.mm_per_metre)).round().to_int())
}

fn refusal(why: Str) -> BadInput { BadInput { message: why } }
