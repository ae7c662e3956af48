// Chooses the unit of an axis, and round values to mark along it.
import ./layout { Span }

// A unit's size is in millimetres or in microseconds.
pub table Unit | symbol: Str | size: Int {
  metre        | "m"         | 1000
  kilometre    | "km"        | 1_000_000
  second       | "s"         | 1_000_000
  minute       | "min"       | 60_000_000
  hour         | "h"         | 3_600_000_000
}

pub fn distance_unit(span: Span) -> Unit {
  if fits(:kilometre, span) { :kilometre } else { :metre }
}

pub fn time_unit(span: Span) -> Unit {
  if fits(:hour, span) { :hour } else if fits(:minute, span) { :minute } else { :second }
}

fn fits(unit: Unit, span: Span) -> Bool { span.high - span.low >= 3 * unit.size }

pub data Tick { value: Int, label: Text }

type Millionths = Decimal(6)

// Returns two ticks or more at round values, with at most `most_steps` between the first and the
// last.
pub fn choose(span: Span, unit: Unit, most_steps: Int) -> List<Tick> {
  require most_steps >= 1

  ticks = round_ticks(span, unit, most_steps)
  if ticks.size >= 2 { return ticks }

  // One number gives no scale. Five steps always have two ticks, but those in between may not fit.
  finer = round_ticks(span, unit, 5)
  [finer[0], finer[finer.size - 1]]
}

// These are 1, 2 or 5 times a power of ten apart.
fn round_ticks(span: Span, unit: Unit, most_steps: Int) -> List<Tick> {
  require most_steps >= 1

  step = round_step(unit, (span.high - span.low).ceil_div(most_steps))
  var ticks = List<Tick>()
  for n in span.low.ceil_div(step)..=span.high.floor_div(step) {
    amount = Millionths.from_ratio(n * step, unit.size, :half_even) else panic("a span is bounded")
    ticks.push(Tick { value: n * step, label: amount.text().without_trailing_zeros() })
  }

  ticks
}

fn round_step(unit: Unit, at_least: Int) -> Int {
  // Start from the finest step that's a whole number, and that a label can show.
  var power = unit.size / unit.size.gcd(1_000_000)
  loop {
    for multiple in [1, 2, 5] {
      if power * multiple >= at_least { return power * multiple }
    }

    power *= 10
  }
}
