// A simulation's results: holdup and flow velocity on a grid of distance and time.
part simulation_proofs

import csv
import ./axis { Axis, Coordinate }
import ./profile { Profile }
import ./records
import ./units { BadInput, Distance, Time, Velocity }

// Solvers overshoot, so a holdup may be outside 0 to 1 here. It's held there when it's colored.
pub type RawHoldup = F64 where -1e30 <= it <= 1e30, "must be a number from about 0 to 1"

pub data Sample { time: Time, distance: Distance, holdup: RawHoldup, velocity: Velocity }

// There's a row of samples for each time, and a column for each distance.
pub type Grid {
  pub readonly times: Axis,
  pub readonly distances: Axis,
  pub readonly samples: List<Sample>,
}
  claim @samples.size == @times.samples.size * @distances.samples.size
  claim is_in_place(@samples, @times.samples, @distances.samples)

// The sample at each row and column is the one for that row's time and that column's distance.
pub spec fn is_in_place(samples: [Sample], times: [Coordinate], distances: [Coordinate]) -> Bool {
  every i, sample in samples {
    distances.size > 0
      and i / distances.size < times.size
      and sample.time == times[i / distances.size]
      and sample.distance == distances[i % distances.size]
  }
}

pub fn Grid.at(self, row: Size, column: Size) -> Sample {
  require row < @times.size() and column < @distances.size()
  claim result.time == @times.samples[row] and result.distance == @distances.samples[column]

  @samples[row * @distances.size() + column]
}

data Row {
  time_s: units.TimeInSeconds,
  distance_m: units.DistanceInMetres,
  holdup: RawHoldup,
  velocity_m_s: units.MetresPerSecond,
}

Row is csv.Csv

// Reads a simulation of `line`.
pub fn parse(text: Str, line: Profile) -> Grid {
  rows = records.decode<Row>(text)
  grid = Grid.new(rows.map(row => Sample {
    time: units.time(row.time_s),
    distance: units.distance(row.distance_m),
    holdup: row.holdup,
    velocity: units.velocity(row.velocity_m_s),
  }))

  if not grid.distances.covers(line.start(), line.end()) {
    sampled = show_span(grid.distances.first(), grid.distances.last())
    whole = show_span(line.start(), line.end())
    fail BadInput { message: "the grid covers {sampled}, but the line runs from {whole}" }
  }

  grid
}

// Charting a part of a line is a fair use, but a much shorter profile may be in kilometres.
pub fn Grid.length_warning(self, line: Profile) -> Text? {
  if @distances.last() - @distances.first() <= 2 * (line.end() - line.start()) { return none }

  sampled = show_span(@distances.first(), @distances.last())
  whole = show_span(line.start(), line.end())
  "the simulation covers {sampled}, but the line only runs from {whole}"
}

// A few strays are a solver's overshoot, but a lot may mean that the file is in percent.
pub fn Grid.holdup_warning(self) -> Text? {
  strays = @samples.count(sample => sample.holdup < 0 or sample.holdup > 1)
  if strays == 0 { return none }
  "holdup is outside 0 to 1 in {strays} of {@samples.size} rows"
}

// Takes one sample for each pair of a time and a distance, in any order.
pub fn Grid.new(take samples: List<Sample>) -> Grid {
  claim if succeeds { is_permutation(result.samples, old samples) }

  (some(times), some(distances)) = (
    axis_of(samples, sample => sample.time),
    axis_of(samples, sample => sample.distance),
  ) else fail BadInput { message: "a grid needs at least two times and two distances" }

  samples.sort_by(sample => (sample.time, sample.distance))
  for i in 1..samples.size {
    (time, distance) = (samples[i].time, samples[i].distance)
    if samples[i - 1].is_at(time, distance) {
      fail BadInput { message: "there are two rows for {show_place(time, distance)}" }
    }
  }

  if samples.size != times.size() * distances.size() {
    fail BadInput { message: "there's no row for {first_gap(samples, times, distances)}" }
  }

  proof full_grid_is_in_place(samples, times, distances)
  Grid { times, distances, samples }
}

fn axis_of(samples: [Sample], coordinate: fn(Sample) -> Coordinate) -> Axis? {
  claim if result is some(axis) {
    every sample in samples { axis.samples.has(coordinate(sample)) }
  }

  var seen = Set<Coordinate>()
  for sample in samples { seen.add(coordinate(sample)) }
  Axis.of(seen.keys().sorted())
}

// Names the first place on the grid that the sorted samples skip.
fn first_gap(samples: [Sample], times: Axis, distances: Axis) -> Text {
  var next = 0
  for time in times.samples {
    for distance in distances.samples {
      if next == samples.size or not samples[next].is_at(time, distance) {
        return show_place(time, distance)
      }

      next += 1
    }
  }

  panic("there are fewer samples than places")
}

fn Sample.is_at(self, time: Int, distance: Int) -> Bool { @time == time and @distance == distance }

fn show_place(time: Int, distance: Int) -> Text {
  "{units.show_metres(distance)} at {units.show_seconds(time)}"
}

fn show_span(from: Int, to: Int) -> Text { "{units.show_metres(from)} to {units.show_metres(to)}" }
