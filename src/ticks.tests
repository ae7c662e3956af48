fn labels(low: Int, high: Int, unit: Unit, most_steps: Int) -> Text {
  choose(Span { low, high }, unit, most_steps).map(tick => tick.label).join(" ")
}

expect labels(0, 16_000_000, :kilometre, 9) == "0 2 4 6 8 10 12 14 16"
expect labels(-60_000, 165_000, :metre, 3) == "0 100"
expect labels(-60_000, 40_000, :metre, 2) == "-50 0"
expect labels(1_000_000, 10_800_000_000, :hour, 6) == "0.5 1 1.5 2 2.5 3"
expect labels(7, 8, :metre, 5) == "0.007 0.008"

test "a unit is used once the span has three of it" {
  expect distance_unit(Span { low: 5, high: 3_000_004 }) == :metre
  expect distance_unit(Span { low: 5, high: 3_000_005 }) == :kilometre
  expect [179, 180, 10_800].map(seconds => time_unit(Span { low: 0, high: seconds * 1_000_000 }))
    == [:second, :minute, :hour]
}

test "an axis has two numbers, even if only one of the roundest is on it" {
  expect labels(101_250, 188_750, :metre, 4) == "120 180"
  expect labels(11 * 3_600_000_000, 19 * 3_600_000_000 + 1, :hour, 4) == "12 18"
}

type Steps = Int where 3 <= it <= 200

test "any span gets a few ticks, all inside it" (span: Span, most_steps: Steps) {
  ticks = choose(span, time_unit(span), most_steps)
  expect 2 <= ticks.size <= most_steps + 1
  expect ticks.all(tick => span.low <= tick.value <= span.high)
}

type Start = Int where -1000 <= it <= 1000
type Length = Int where 1 <= it <= 1000
type Power = Int where 0 <= it <= 11
type FewSteps = Int where 3 <= it <= 8

test "a value can be read from any axis, however short" (
  start: Start,
  length: Length,
  power: Power,
  most_steps: FewSteps,
) {
  span = Span { low: start * Int(10).pow(power), high: (start + length) * Int(10).pow(power) }
  unit = each(distance_unit(span), time_unit(span))
  ticks = choose(span, unit, most_steps)
  expect ticks.size >= 2
  for i, tick in ticks {
    expect span.low <= tick.value <= span.high
    expect (Millionths.read(tick.label) else panic("it's a number")).units * i128(unit.size)
      == i128(tick.value) * 1_000_000

    // Each label has the room that was asked for.
    if i > 0 {
      expect (tick.value - ticks[i - 1].value) * most_steps >= span.high - span.low
    }
  }
}
