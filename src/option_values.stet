// Reads the values of --pig, --plan and --slope-over, such as a pig's 1h30m,slip=8,drive=2.5.
//
// A `parse_` function refuses bad text with a message. A `to_` function gives none, and leaves the
// message to its caller.
import time
import ./axis { Axis }
import ./meeting { Gap }
import ./pig { Drive, Pig, Slip }
import ./plan { Plan, Step, max_trials }
import ./slope { Length }
import ./units { BadInput, Percent, Time }

// The pig has to be launched within the simulation's `times`.
pub fn parse_pig(text: Str, times: Axis) -> Pig {
  claim if succeeds { times.first() <= result.launch <= times.last() }

  parse_settings(text, times, "slip=PERCENT and drive=PERCENT", (_, _) => false) catch e {
    fail refusal("--pig {text}: {e.message}")
  }
}

// Every trial has to be launched within the simulation's `times`.
pub fn parse_plan(text: Str, times: Axis) -> Plan {
  parse_trials(text, times) catch e { fail refusal("--plan {text}: {e.message}") }
}

pub fn parse_slope_over(given: Str?) -> Length {
  text = given else return slope.as_surveyed
  to_length(text)
    else fail refusal("--slope-over {text}: expected a number of metres from 0.001 to 100,000,000")
}

// Reads a time and the settings after it, as far as they describe a pig. Any other setting's name
// and value go to `accept`, which says whether it took them. `allowed` lists them all for a
// refusal.
fn parse_settings(
  text: Str,
  times: Axis,
  allowed: Str,
  accept: fn(Str, Str) -> Bool fails BadInput,
) -> Pig {
  parts = text.split(',').list()
  usual = Pig { launch: parse_launch(parts[0].trim(), times) }
  var slip: Slip? = none, drive: Drive? = none
  for part in parts[1..] {
    match part.trim().cut('=') {
      ("slip", some(value)) if slip is none => slip = parse_slip(value)
      ("drive", some(value)) if drive is none => drive = parse_drive(value)
      (name, some(value)) if accept(name, value) => {}
      else => fail refusal("only {allowed} can follow the time, once each")
    }
  }

  Pig { ..usual, slip: slip else usual.slip, drive: drive else usual.drive }
}

fn parse_trials(text: Str, times: Axis) -> Plan {
  var until: Time? = none, step: Step? = none, gap: Gap? = none
  first = parse_settings(text, times, "until=, every=, slip=, drive= and gap=", (name, value) => {
    match name {
      "until" if until is none => until = parse_launch(value, times)
      "every" if step is none => step = parse_step(value)
      "gap" if gap is none => gap = parse_gap(value)
      else => return false
    }

    true
  })

  last = until else fail refusal("until=TIME is missing")
  if last < first.launch { fail refusal("until is before the first time") }
  wanted = Plan {
    first,
    until: last,
    step: step else fail refusal("every=TIME is missing"),
    gap: gap else plan.usual_gap,
  }

  if wanted.trial_count() > max_trials {
    (count, limit) = (wanted.trial_count().with_commas(), max_trials.with_commas())
    fail refusal("that's {count} trials, and the most is {limit}")
  }

  wanted
}

fn parse_launch(text: Str, times: Axis) -> Time {
  launch = to_time(text) else fail refusal("expected a time, such as 90s or 1h30m")
  if launch < times.first() or launch > times.last() {
    (first, last) = (units.show_seconds(times.first()), units.show_seconds(times.last()))
    fail refusal("the simulation only runs from {first} to {last}")
  }

  launch
}

fn parse_step(text: Str) -> Step {
  if to_time(text) is some(micros) and Step.of(micros) is some(step) { return step }
  fail refusal("every is a time from 0.000001 s to 1,000,000,000 s")
}

fn parse_slip(text: Str) -> Slip {
  if to_percent(text) is some(percent) and Slip.of(percent.units) is some(slip) { return slip }
  fail refusal("slip is a percentage from 0 to 99.99, with two decimals at most")
}

fn parse_drive(text: Str) -> Drive {
  if to_percent(text) is some(percent) and Drive.of(percent.units) is some(drive) { return drive }
  fail refusal("drive is a percentage from 0 to 10000, with two decimals at most")
}

fn parse_gap(text: Str) -> Gap {
  if to_length(text) is some(length) and Gap.of(length) is some(gap) { return gap }
  fail refusal("gap is a number of metres from 1 to 100,000,000")
}

// A bare number is in seconds, as it is in the simulation's file.
fn to_time(text: Str) -> Time? {
  if text.to_float() is some(seconds) { return units.time(try units.TimeInSeconds.of(seconds)) }
  if text.has(':') { return to_clock_time(text) }
  Time.of((try time.parse_duration(text)).micros())
}

// Reads a time as reports print it, as in 1:30:00.
fn to_clock_time(text: Str) -> Time? {
  [hours, minutes, seconds] = text.split(':').list() else return none
  whole_hours = i128(try hours.parse_digits(10))
  total = (whole_hours * 60 + (try to_sixtieths(minutes))) * 60 + (try to_sixtieths(seconds))
  Time.of(total * units.micros_per_second)
}

fn to_sixtieths(text: Str) -> Int? {
  number = try text.parse_digits(10)
  if text.size == 2 and number < 60 { number } else { none }
}

fn to_percent(text: Str) -> Percent? { Percent.read(text.trim_suffix("%")) }

fn to_length(text: Str) -> Length? {
  metres = try text.to_float()
  Length.of(try (metres * F64(units.mm_per_metre)).round().to_int())
}

fn refusal(why: Str) -> BadInput { BadInput { message: why } }
