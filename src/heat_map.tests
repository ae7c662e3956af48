import random
import ./layout { Span }
import ./scenes { packed }
import ./simulation { Sample }

// A grid with these times and distances, painted for a line that runs along `line`.
fn painted(
  times: [Int],
  distances: [Int],
  line: Span,
  holdup: fn(Int, Int) -> F64,
) -> (Canvas, Layout) {
  var samples = List<Sample>()
  for row, time in times {
    for column, distance in distances {
      samples.push(Sample { time, distance, holdup: holdup(row, column), velocity: 0 })
    }
  }

  small = Layout(640, 400, line, span_of(times))
  var picture = Canvas(640, 400, shading.white)
  paint(edit picture, small, Grid.new(samples))
  (picture, small)
}

fn evenly_spread(count: Int) -> List<Int> { List.filled_by(count, i => i * 1000) }
fn span_of(places: [Int]) -> Span { Span { low: places[0], high: places[places.size - 1] } }

const two = evenly_spread(2)

fn shown(picture: Canvas, small: Layout, distance: Int, time: Int) -> u32 {
  packed(picture.at(small.across.pixel_of(distance), small.down.pixel_of(time)))
}

test "wetter is always darker" {
  percent = each(0..100)
  (drier, wetter) = (color_of(F32(percent) / 100), color_of(F32(percent + 1) / 100))
  expect wetter.r < drier.r and wetter.g < drier.g
}

test "distance runs across and time down, and holdup is held between none and full" {
  (picture, small) =
    painted(two, two, span_of(two), (row, column) => [[-0.2, 0.25], [0.5, 1e30]][row][column])
  expect shown(picture, small, 0, 0) == packed(srgb(0xfbf8e6))
  expect shown(picture, small, 1000, 0) == packed(color_of(0.25))
  expect shown(picture, small, 0, 1000) == packed(color_of(0.5))
  expect shown(picture, small, 1000, 1000) == packed(srgb(0x0b1747))
}

test "holdup is interpolated between samples" {
  (picture, small) = painted(two, two, span_of(two), (_, column) => F64(column))
  plot = small.plot()
  expect packed(picture.at(plot.left + 110, plot.top + 50)) == packed(color_of(110.5 / 440))
}

test "a slug that's smaller than a pixel still shows" {
  (at, many) = (each(0, 1, 777, 778, 1999), evenly_spread(2000))
  (wide, across) = painted(two, many, span_of(many), (row, column) => {
    if row == 1 and column == at { 1 } else { 0 }
  })

  expect shown(wide, across, at * 1000, 1000) == packed(color_of(1))
  (tall, down) = painted(many, two, span_of(two), (row, column) => {
    if row == at and column == 1 { 1 } else { 0 }
  })

  expect shown(tall, down, 1000, at * 1000) == packed(color_of(1))
}

test "a slug shows on uneven steps, in a grid that's longer or shorter than the line" {
  times = [500, 501, 502, 70_000, 70_001, 99_999, 100_000]
  distances = [10_000, 10_001, 10_002, 40_000, 40_001, 89_999, 90_000]
  (low, high) = each((10_000, 90_000), (0, 100_000), (10_001, 89_999), (39_000, 200_000))
  at = each(0..7)
  (picture, small) = painted(times, distances, Span { low, high }, (row, column) => {
    if row == 6 - at and column == at { 1 } else { 0 }
  })

  // One that's beyond the line has no pixel, but it counts where the end pixel is interpolated.
  // That pixel's middle is at 39,183, so it gets 817 / 29,998 of the sample at 10,002.
  beyond: F32 = if low == 39_000 and at == 2 { 817.0 / 29_998 } else { 0 }
  expect shown(picture, small, distances[at], times[6 - at])
    == packed(color_of(if low <= distances[at] <= high { 1 } else { beyond }))
}

test "a thin slug at the end of the line shows, though its sample is a millimetre beyond it" {
  distances = evenly_spread(2001)
  at = each(0, 2000)
  line = Span { low: 1, high: 1_999_999 }
  (picture, small) = painted(two, distances, line, (_, column) => if column == at { 1 } else { 0 })
  expect shown(picture, small, distances[at], 500) == packed(color_of(1))
}

// What pixel n of `pixels` shows, by NOTES.md's rule, given a value at each of these places.
fn model_value(places: [Int], values: [F64], span: Span, pixels: Int, n: Int) -> F64 {
  length = span.high - span.low
  var inside = List<F64>()
  for i, place in places {
    along = (place - span.low) * pixels
    is_at_start = n == 0 and -length <= along < 0 and is_nearest(place, places, span.low)
    is_at_end = n == pixels - 1
      and (place == span.high
        or (0 < along - pixels * length <= length and is_nearest(place, places, span.high)))
    if n * length <= along < (n + 1) * length or is_at_start or is_at_end { inside.push(values[i]) }
  }

  if inside.max() is some(wettest) { return wettest }
  middle = F64(span.low) + F64(length * (2 * n + 1)) / F64(2 * pixels)
  if middle <= F64(places[0]) { return values[0] }
  for i in 1..places.size {
    (before, after) = (F64(places[i - 1]), F64(places[i]))
    if middle <= after {
      return (values[i - 1] * (after - middle) + values[i] * (middle - before)) / (after - before)
    }
  }

  values[values.size - 1]
}

fn is_nearest(place: Int, places: [Int], to: Int) -> Bool {
  places.all(other => (place - to).abs() <= (other - to).abs())
}

// Steps are from far below a pixel to most of the picture.
type Step { digit: Digit, power: Power }
type Digit = Int where 1 <= it <= 9
type Power = Int where 0 <= it <= 4
type Steps = List<Step> where 1 <= it.size <= 6

// How far the line runs past the grid's end, in percent of the grid's length or in hundredths of
// that.
type Overhang { amount: Amount, is_slight: Bool }
type Amount = Int where -45 <= it <= 45

fn Overhang.of_grid(self, length: Int) -> Int {
  length * @amount / if @is_slight { 10_000 } else { 100 }
}

fn places_of(steps: Steps) -> List<Int> {
  var places: List<Int> = [1_000_000]
  for i, step in steps {
    places.push(places[i] + step.digit * Int(10).pow(step.power))
  }

  places
}

// The pixels that have a sample, their neighbors, and some others.
fn pixels_to_check(places: [Int], scale: Scale) -> List<Int> {
  var chosen = Set.of([0, scale.pixels / 3, scale.pixels / 2, scale.pixels - 1])
  for place in places {
    n = scale.pixel_of(place) - scale.first_pixel
    chosen.extend([max(n - 1, 0), n, min(n + 1, scale.pixels - 1)])
  }

  chosen.keys()
}

test "any grid is painted as a plain model says" (
  time_steps: Steps,
  distance_steps: Steps,
  before: Overhang,
  after: Overhang,
  seed: u32,
) {
  (times, distances) = (places_of(time_steps), places_of(distance_steps))
  (first, last) = (distances[0], distances[distances.size - 1])
  line = Span {
    low: first - before.of_grid(last - first),
    high: last + after.of_grid(last - first),
  }

  var rng = random.new(seed)
  holdups = distances.map(_ => times.map(_ => rng.float() * 1.4 - 0.2))
  (picture, small) = painted(times, distances, line, (row, column) => holdups[column][row])

  plot = small.plot()
  for y in pixels_to_check(times, small.down) {
    row = holdups.map(column => model_value(times, column, small.down.span, plot.height, y))
    for x in pixels_to_check(distances, small.across) {
      expected = color_of(F32(model_value(distances, row, line, plot.width, x).clamp(0, 1)))
      off = picture.at(plot.left + x, plot.top + y) - expected
      expect off.r.abs() + off.g.abs() + off.b.abs() < 0.0001
    }
  }
}
