import ./fixtures { grid_of, line_of, second }

fn corners(track: Track) -> List<(Int, Int)> {
  track.legs.map(leg => (leg.to.time / second, leg.to.position / 1000))
}

test "a pig moves at the local flow less its slip, and stops at the end" {
  grid = grid_of([[2500, 1250], [2500, 1250]], 9000 * second)
  track = follow(Pig { launch: 60 * second, slip: 2000 }, line_of([0, 0]), grid)
  expect corners(track) == [(310, 500), (810, 1000)]
  expect track.ending == :arrived
}

test "a pig waits at the foot of a steep climb until the flow rises" {
  grid = grid_of([[1000, 1000], [2000, 2000]], 4000 * second, spacing: 2_000_000)
  track = follow(Pig { launch: 0, slip: 0, drive: 500 }, line_of([0, 0, 100]), grid)
  expect corners(track) == [(1000, 1000), (2000, 1000), (2500, 2000)]
  expect track.legs.map(leg => leg.is_stalled) == [false, true, false]
}

test "a pig stalls partway up if the flow falls or reverses, and doesn't slide back" {
  low = each(500, 0, -3000)
  grid = grid_of([[2000, 2000], [low, low]], 200 * second)
  track = follow(Pig { launch: 0, slip: 0 }, line_of([0, 100]), grid)
  expect corners(track) == [(100, 200), (200, 200)]
  expect track.ending == :out_of_time
}

test "stalled legs in a row are one stall" {
  grid = grid_of([[0, 0], [0, 0], [2000, 2000], [0, 0], [0, 0]], 100 * second)
  stalls = follow(Pig { launch: 0, slip: 0 }, line_of([0, 100]), grid).stalls()
  expect stalls.map(
    stall => (stall.from.position, stall.from.time / second, stall.to.time / second)
  ) == [(0, 0, 150), (200_000, 250, 400)]
}

test "a track ends where the flow stops off a climb" {
  low = each(0, -3000)
  grid = grid_of([[2000, 2000], [low, low], [2000, 2000]], 200 * second)
  track = follow(Pig { launch: 0, slip: 0 }, line_of([0, each(0, -100)]), grid)
  expect corners(track) == [(100, 200)]
  expect track.ending == :no_flow
}

test "rounding in a fine survey of a 4.9% climb stalls a pig that can climb 5%" {
  grid = grid_of([[1000, 1000], [1000, 1000]], 5000 * second, spacing: 4_000_000)
  (metres_apart, ending) = each((0.25, Ending.out_of_time), (1000.0, Ending.arrived))
  var survey = "distance_m,elevation_m\n"
  for i in 0..=4 {
    survey += "{F64(i) * metres_apart},{F64(i) * metres_apart * 0.049}\n"
  }

  expect follow(Pig { launch: 0, slip: 0, drive: 500 }, profile.parse(survey), grid).ending
    == ending
}

test "a pig doesn't stall on a segment that's level or falls, however steep its stretch" {
  // Each segment's stretch is the whole line, which climbs at 10%.
  line = line_of([0, each(0, -10), 200], slope_over: 2_000_000)
  grid = grid_of([[1000, 1000], [1000, 1000]], 5000 * second, spacing: 2_000_000)
  expect corners(follow(Pig { launch: 0, slip: 0 }, line, grid))
    == [(1000, 1000), (2500, 1000), (5000, 1000)]
}

test "with no forward flow, it's the segment as surveyed that holds a pig or ends its track" {
  low = each(0, -3000)
  grid = grid_of([[low, low], [low, low]], 200 * second, spacing: 2_000_000)
  (elevations, ending) = each(([0, 1, -200], Ending.out_of_time), ([0, 0, 200], Ending.no_flow))
  expect follow(Pig { launch: 0 }, line_of(elevations, slope_over: 2_000_000), grid).ending
    == ending
}

test "steps of less than a millimetre add up" {
  grid = grid_of(List.filled_by(1001, _ => [50, 50]), second / 100)
  track = follow(Pig { launch: 0, slip: 0 }, line_of([0, 0]), grid)
  expect track.end == Point { time: 10 * second, position: 500 }
}

test "the longest line and time don't overflow" {
  line = profile.parse("distance_m,elevation_m\n0,-1e8\n1e8,1\n")
  flow = each(-1_000_000, 1, 1_000_000)
  grid = grid_of([[flow, flow], [flow, flow]], 1_000_000_000 * second, spacing: 100_000_000_000)
  track = follow(Pig { launch: 0, slip: 0, drive: 1_000_000 }, line, grid)
  expect track.end.position == if flow == 1_000_000 { line.end() } else { 0 }
}

type Height = Int where -60 <= it <= 60
type Flow = Int where -500 <= it <= 4000

// Works out where the pig is when the simulation ends, in floating point, by stepping to the next
// whole metre or second. Rows are 600 s apart, and columns 1400 m.
fn stepped_metres(slip: F64, drive: F64, heights: [Int], rows: [List<Int>]) -> F64 {
  var metre = 0, part_metre = 0.0, seconds = 0, part_second = 0.0
  while metre < (heights.size - 1) * 1000 and seconds < (rows.size - 1) * 600 {
    flow = F64(rows[(seconds + 300) / 600][(metre + 700) / 1400]) / 1000
    gradient = F64(heights[metre / 1000 + 1] - heights[metre / 1000]) / 1000
    if flow <= 0 and gradient <= 0 { break }
    can_move = flow > 0 and gradient <= drive * flow * flow + 1e-12
    speed = if can_move { flow * (1 - slip) } else { 0.0 }
    if part_metre + speed * (1 - part_second) < 1 {
      part_metre += speed * (1 - part_second)
      seconds += 1
      part_second = 0
    } else {
      part_second += (1 - part_metre) / speed
      metre += 1
      part_metre = 0
    }
  }

  F64(metre) + part_metre
}

test "a track matches small steps" (heights: [Height; 4], flows: [[Flow; 3]; 3]) {
  elevations = heights.map(height => Int(height))

  // At multiples of 10 mm/s, a slip of 10% needs no rounding.
  rows = flows.map(row => row.map(flow => flow / 10 * 10))
  grid = grid_of(rows, 600 * second, spacing: 1_400_000)
  track = follow(Pig { launch: 0, slip: 1000, drive: 100 }, line_of(elevations), grid)
  expect (F64(track.end.position) / 1000 - stepped_metres(0.1, 0.01, elevations, rows)).abs() < 0.01
}
