import ./fixtures { grid_of, line_of, second }
import ./slope

fn least_of(pig: Pig, line: Profile, grid: Grid) -> Drive? {
  least_for(track.follow(pig, line, grid), line, grid)
}

// The flow is steady, and lasts for a day.
fn least_in(flow: Int, elevations: [Int], slope_over: Int = slope.as_surveyed) -> Drive? {
  grid = grid_of([[flow, flow], [flow, flow]], 86_400 * second)
  least_of(Pig { launch: 0 }, line_of(elevations, slope_over), grid)
}

test "the least drive is for the steepest climb, and is rounded up" {
  expect least_in(1000, [0, 0, -50]) == 0
  expect least_in(1000, [0, 20, 120, 150]) == 1000
  expect least_in(2000, [0, 100]) == 250
  expect least_in(3000, [0, 100]) == 112
}

test "the least drive is for the stretches of the segments that climb" {
  expect least_in(1000, [0, 0, 100, 100], slope_over: 2_000_000) == 500
  expect least_in(1000, [0, 100, -100], slope_over: 2_000_000) == 0

  // The level segment's stretch climbs at 10%, and those of the two climbs at 5%.
  expect least_in(1000, [200, 0, 200, 200, 400, 200], slope_over: 2_000_000) == 500
}

test "no drive will do if it's over the limit, or the pig wouldn't arrive" {
  expect least_in(100, [0, 1000]) == max_drive
  expect least_in(100, [0, 1001]) is none
  expect least_in(each(-1000, 0, 1), [0, each(0, 1)]) is none
}

test "the drive is for the flow as the pig gets there, and not after a stall" {
  grid = grid_of([[1000, 1000], [2000, 2000], [2000, 2000]], 3000 * second)
  expect least_of(Pig { launch: 0, slip: 0 }, line_of([0, 0, 100]), grid) == 1000
  expect least_of(Pig { launch: 0, slip: 5000 }, line_of([0, 0, 100]), grid) == 250
}

type Height = Int where -60 <= it <= 60
type Flow = Int where -50 <= it <= 4000
type Launch = Int where 0 <= it <= 4000 * second
type Stretch = Int where 1_000_000 <= it <= 3_500_000

test "the least drive is the one that a search finds" (
  heights: [Height; 4],
  flows: [[Flow; 3]; 4],
  launch: Launch,
  drive: Drive,
  stretch: Stretch,
) {
  // Drawn flows are often too slow for any pig to arrive.
  boost = each(0, 1000)
  line = line_of(heights.map(height => Int(height)), each(slope.as_surveyed, stretch))
  grid = grid_of(flows.map(row => row.map(flow => flow + boost)), 2000 * second, spacing: 1_400_000)
  var low = 0, high = max_drive + 1
  while low < high {
    middle = (low + high) / 2
    followed = track.follow(Pig { launch, drive: middle }, line, grid)
    if followed.ending == :arrived and followed.stalls().is_empty() {
      high = middle
    } else {
      low = middle + 1
    }
  }

  expect least_of(Pig { launch, drive }, line, grid) == Drive.of(low)
}
