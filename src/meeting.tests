import ./fixtures { grid_of, line_of, second }
import ./pig { Pig, Slip }
import ./profile { Profile, Station }
import ./simulation { Grid }

fn pigs_meet(one: Pig, other: Pig, gap: Gap, line: Profile, grid: Grid) -> Bool {
  (a, b) = (track.follow(one, line, grid), track.follow(other, line, grid))
  answer = meets(a, b, gap, grid.times.last())
  expect meets(b, a, gap, grid.times.last()) == answer
  answer
}

// The line is a level kilometre, and there's a flow for each 1000 s.
fn meet_in(flows: [Int], one: Pig, other: Pig, gap: Gap = 100_000) -> Bool {
  grid = grid_of(flows.map(flow => [flow, flow]), 1000 * second, spacing: 2_000_000)
  pigs_meet(one, other, gap, line_of([0, 0]), grid)
}

fn at(seconds: Int, slip: Slip = 0) -> Pig { Pig { launch: seconds * second, slip } }

const steady: List<Int> = [1000, 1000, 1000, 1000, 1000]

test "pigs that are exactly the gap apart don't meet" {
  expect not meet_in(steady, at(0), at(100))
  expect meet_in(steady, at(0), at(100), gap: 100_001)
  expect meet_in(steady, at(0), Pig { launch: 100 * second - 1, slip: 0 })
}

test "a time that's rounded up can bring pigs within the gap, by less than a millimetre" {
  // At 0.95 m/s, the first is held at the border between two samples for part of a microsecond.
  (line, grid) = (line_of([0, 0]), grid_of([[1000, 1000], [1000, 1000]], 9000 * second))
  expect pigs_meet(at(0, slip: 500), at(100, slip: 500), 95_000, line, grid)
  expect not pigs_meet(at(0, slip: 500), at(100, slip: 500), 94_999, line, grid)
}

test "a pig that passes another in the middle of a leg meets it" {
  expect meet_in(steady, at(0, slip: 5000), at(600), gap: 1000)
}

test "a pig is in the line as it's launched and as it arrives, but not after" {
  expect meet_in(steady, at(0), at(1000), gap: 1_000_001)
  expect not meet_in(steady, at(0), Pig { launch: 1000 * second + 1 }, gap: 100_000_000_000)
  expect meet_in(steady, at(4000), at(4000))
}

test "a pig that has arrived isn't run into at the outlet" {
  expect not meet_in(steady, at(0, slip: 5000), at(1100))
  expect meet_in(steady, at(0, slip: 5000), at(1099))
}

test "a pig stays at its cross until the simulation ends" {
  // The first loses its flow at 500 m. The second is at 400 m as the simulation ends.
  expect not meet_in([1000, 0, 1000], at(0), at(1600))
  expect meet_in([1000, 0, 1000], at(0), at(1599))
}

test "a stalled pig is run into by a stronger one" {
  grid = grid_of([[1000, 1000], [1000, 1000]], 9000 * second)
  expect pigs_meet(at(0), Pig { ..at(3000), drive: 1000 }, 1000, line_of([0, 0, 100]), grid)
}

test "the longest line, time and gap don't overflow" {
  line = profile.parse("distance_m,elevation_m\n0,0\n1e8,0\n")
  flow = each(0, 1, 1_000_000)
  grid = grid_of([[flow, flow], [flow, flow]], 1_000_000_000 * second, spacing: 100_000_000_000)
  expect pigs_meet(at(0, slip: 9999), at(999_999_999), 100_000_000_000, line, grid)
}

// The rest is a world that's small enough to step through by the microsecond. It lasts 12 ms, with
// a row for each 4 ms. The line is 6 m long and climbs in its middle third. Columns are 6 m apart.
const last_micro = 12_000

type Flow = Int where -1 <= it <= 10  // in hundreds of metres a second, and a little less
type Micro = Int where 0 <= it <= last_micro
type SmallGap = Int where 1000 <= it <= 3000
type Entrant { launch: Micro, slip: Slip, can_climb: Bool }

fn Entrant.pig(self) -> Pig {
  Pig { launch: @launch, slip: @slip, drive: if @can_climb { 500 } else { 0 } }
}

// Where the pig is at each microsecond, in nanometres, or none while it isn't in the line.
fn stepped(entrant: Entrant, rows: [List<Int>]) -> List<Int?> {
  metre = 1_000_000_000
  var places = List<Int?>.filled(last_micro + 1, none), place = 0, is_lost = false
  for time in entrant.launch..=last_micro {
    places[time] = place
    if place == 6 * metre { break }
    flow = rows[(time + 2000) / 4000][place / (3 * metre)]
    is_climbing = 2 * metre <= place < 4 * metre
    if flow <= 0 and not is_climbing { is_lost = true }
    if is_lost or flow <= 0 or (is_climbing and not entrant.can_climb) { continue }
    border = [2, 3, 4, 6].first_where(metres => metres * metre > place) else panic("6 is ahead")
    place = min(place + (flow * (10_000 - entrant.slip)).ceil_div(10_000), border * metre)
  }

  places
}

test "pigs meet just if a stepped model finds them too close" (
  flows: [[Flow; 2]; 4],
  one: Entrant,
  other: Entrant,
  drawn_gap: SmallGap,
) {
  rows = flows.map(row => row.map(flow => flow * 99_991))
  (a, b) = (stepped(one, rows), stepped(other, rows))
  var apart = List<Int>()
  for time in 0..=last_micro {
    if (a[time], b[time]) is (some(x), some(y)) { apart.push((x - y).abs()) }
  }

  corners = [(0, 0), (2000, 0), (4000, 100), (6000, 100)]
  line = Profile.new(corners.map(((distance, elevation)) => Station { distance, elevation }))
  grid = grid_of(rows, 4000, spacing: 6000)

  // A drawn gap is seldom on the edge, so try the two that are.
  edge = (apart.min() else 0) / 1_000_000
  for gap in [Int(drawn_gap), edge, edge + 1].filter_map(mm => Gap.of(mm)) {
    expect pigs_meet(one.pig(), other.pig(), gap, line, grid)
      == apart.any(nanometres => nanometres < gap * 1_000_000)
  }
}
