import random

fn parse_rows(rows: Str) -> Grid {
  line = profile.parse("distance_m,elevation_m\n0,0\n100,0\n")
  parse("time_s,distance_m,holdup,velocity_m_s\n{rows}", line)
}

fn refusal(rows: Str) -> Text {
  _ = parse_rows(rows) catch e { return e.message }
  "accepted"
}

test "rows may come in any order" (seed: u32) {
  var rows = ["0,0,0.1,1", "0,40,0.2,2", "0,100,0.3,3", "9,0,0.4,4", "9,40,1.5,-5", "9,100,0.6,6"]
  var rng = random.new(seed)
  rng.shuffle(edit rows)
  grid = parse_rows(rows.join("\n"))
  expect grid.times.samples == [0, 9_000_000]
  expect grid.distances.samples == [0, 40_000, 100_000]
  expect grid.samples.map(sample => sample.velocity) == [1000, 2000, 3000, 4000, -5000, 6000]
  expect grid.at(1, 1) == Sample { time: 9_000_000, distance: 40_000, holdup: 1.5, velocity: -5000 }
}

test "a grid has each place exactly once" {
  expect refusal("0,0,0,1\n0,100,0,1") == "a grid needs at least two times and two distances"
  expect refusal("0,0,0,1\n0,100,0,1\n9,0,0,1") == "there's no row for 100 m at 9 s"
  expect refusal("0,0,0,1\n9,100,0,1\n9,0,0,1") == "there's no row for 100 m at 0 s"
  expect refusal("0,0,0,1\n0,100,0,1\n9,0,0,1\n9,0,0,2") == "there are two rows for 0 m at 9 s"
}

type Step = Int where 1 <= it <= 1_000_000
type Steps = List<Step> where 2 <= it.size <= 6

// A sample for each place on a grid with these steps, in a random order. No two velocities match.
fn shuffled_samples(time_steps: Steps, distance_steps: Steps, seed: u32) -> List<Sample> {
  var samples = List<Sample>()
  for row in 0..time_steps.size {
    for column in 0..distance_steps.size {
      (time, distance) = (time_steps[..row].sum(), distance_steps[..column].sum())
      samples.push(Sample { time, distance, holdup: 0, velocity: row * 10 + column })
    }
  }

  var rng = random.new(seed)
  rng.shuffle(edit samples)
  samples
}

test "any full grid is accepted" (time_steps: Steps, distance_steps: Steps, seed: u32) {
  samples = shuffled_samples(time_steps, distance_steps, seed)
  grid = Grid.new(samples)
  expect samples.all(sample => grid.at(sample.velocity / 10, sample.velocity % 10) == sample)
}

test "a missing row is named, and a repeated one can't make up for it" (
  time_steps: Steps,
  distance_steps: Steps,
  seed: u32,
) {
  var samples = shuffled_samples(time_steps, distance_steps, seed)
  lost = samples.remove(0)
  expect Grid.new(samples) fails BadInput {
    message: "there's no row for {show_place(lost.time, lost.distance)}",
  }

  repeated = Sample { ..samples[0], velocity: -1 }
  expect Grid.new(samples + [repeated]) fails BadInput {
    message: "there are two rows for {show_place(repeated.time, repeated.distance)}",
  }
}

test "a grid has to cover the line, though it may sample the middle of each section" {
  expect refusal("0,25,0,1\n0,75,0,1\n9,25,0,1\n9,75,0,1") == "accepted"
  expect refusal("0,0,0,1\n0,0.1,0,1\n9,0,0,1\n9,0.1,0,1")
    == "the grid covers 0 m to 0.1 m, but the line runs from 0 m to 100 m"
  expect refusal("0,60,0,1\n0,100,0,1\n9,60,0,1\n9,100,0,1")
    == "the grid covers 60 m to 100 m, but the line runs from 0 m to 100 m"
}

test "a cell that isn't a usable number is refused" {
  expect refusal("0,0,{each("nan", "inf", "wet", "")},1").starts_with("holdup: ")
  expect refusal("0,0,0,1001") == "velocity_m_s: must be within 1,000 of 0, on line 2"
  expect refusal("-1,0,0,1") == "time_s: must be from 0 to 1,000,000,000, on line 2"
}
