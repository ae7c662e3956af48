// Follows a pig down the line.
//
// There's no time step. The pig's speed only changes where it enters a new segment of the profile
// or a new cell of the grid, so its track is a straight leg from each such event to the next.
part track_proofs

import ./pig { Pig }
import ./profile { Profile }
import ./simulation { Grid }
import ./track_rules as rules
import ./units { Distance, Time, Velocity }

// A millimetre a second, for a microsecond, is a nanometre.
pub const nm_per_mm = 1_000_000

// Nanometres toward the next millimetre. If each leg dropped these, a slow pig on a grid with short
// time steps would never move.
pub type Carry = Int where 0 <= it < nm_per_mm

pub data Point { time: Time, position: Distance, carry: Carry = 0 }

pub fn Point.nanometres(self) -> Int { @position * nm_per_mm + @carry }

// A segment of the profile, and a cell of the grid.
pub data Place { segment: Size, row: Size, column: Size }

// The pig keeps this speed throughout, but may cover less in the leg's last microsecond.
pub data Leg { from: Point, to: Point, place: Place, speed: Velocity, is_stalled: Bool }

pub type Ending =
  | arrived
  | out_of_time  // The simulation ended first.
  | no_flow  // The flow stopped or reversed off a climb, where a pig may neither move nor pause.

// Only `follow` makes one, so its claims hold of every track that's drawn or reported.
pub type Track {
  pub readonly pig: Pig,
  pub readonly start: Point,
  pub readonly legs: List<Leg>,
  pub readonly end: Point,
  pub readonly ending: Ending,
}
  claim rules.is_unbroken(@start, @legs, @end)
  claim every leg in @legs { rules.is_truly_marked(leg) }
  claim every leg in @legs { rules.keeps_its_speed(leg) }

pub fn Track.has_stalled(self) -> Bool { @legs.any(leg => leg.is_stalled) }

pub data Stall { from: Point, to: Point }

// A stall that lasts for several rows of the grid counts as one.
pub fn Track.stalls(self) -> List<Stall> {
  claim never panics
  claim every stall in result { rules.is_a_pause(stall, @legs) }
  claim rules.has_every_pause(result, @legs)
  claim rules.are_apart(result)

  var stalls = List<Stall>()
  for i, leg in @legs {
    invariant every stall in stalls { rules.is_a_pause(stall, @legs) }

    // The last stall is still open just if the last leg was stalled.
    invariant if i == 0 {
      stalls.size == 0
    } else if @legs[i - 1].is_stalled {
      stalls.size > 0 and stalls[stalls.size - 1].to == @legs[i - 1].to
    } else {
      stalls.size == 0 or stalls[stalls.size - 1].to.time < @legs[i - 1].to.time
    }

    if not leg.is_stalled { continue }
    if i > 0 and @legs[i - 1].is_stalled {
      stalls[stalls.size - 1].to = leg.to
    } else {
      stalls.push(Stall { from: leg.from, to: leg.to })
    }
  }

  stalls
}

pub fn follow(pig: Pig, line: Profile, grid: Grid) -> Track {
  require grid.times.first() <= pig.launch <= grid.times.last()
  claim terminates
  claim never panics
  claim result.pig == pig and result.start.time == pig.launch
  claim result.start.position == rules.inlet(line) and result.start.carry == 0
  claim every leg in result.legs { rules.is_lawful(leg, pig, line, grid) }
  claim every leg in result.legs { rules.is_harmless(leg, line, grid) }
  claim is_followed(result, line, grid)
  claim (result.ending == :arrived) == (result.end.position == rules.outlet(line))
  claim if result.ending == :out_of_time { result.end.time == rules.last_time(grid) }
  claim if result.ending == :no_flow {
    any place: Place { rules.is_becalmed(result.end, place, line, grid) }
  }

  start = Point { time: pig.launch, position: line.start() }
  var legs = List<Leg>(), end = start
  while end.position < line.end() and end.time < grid.times.last() {
    decreases grid.times.last() - end.time

    leg = next_leg(pig, line, grid, end) else break
    legs.push(leg)
    end = leg.to
  }

  ending: Ending = if end.position == line.end() {
    :arrived
  } else if end.time == grid.times.last() {
    :out_of_time
  } else {
    :no_flow
  }

  Track { pig, start, legs, end, ending }
}

fn place_of(line: Profile, grid: Grid, point: Point) -> Place {
  require line.start() <= point.position < line.end()

  Place {
    segment: line.segment_at(point.position),
    row: grid.times.cell_at(point.time),
    column: grid.distances.cell_at(point.position),
  }
}

// Returns none if there's no flow to move the pig, and no climb to stall it.
fn next_leg(pig: Pig, line: Profile, grid: Grid, from: Point) -> Leg? {
  require line.start() <= from.position < line.end() and from.time < grid.times.last()
  claim terminates
  claim never panics
  claim if result is some(leg) {
    leg.from == from
      and rules.is_lawful(leg, pig, line, grid)
      and rules.is_harmless(leg, line, grid)
      and rules.keeps_its_speed(leg)
  }

  claim if result is none {
    any place: Place { rules.is_becalmed(from, place, line, grid) }
  }

  place = place_of(line, grid, from)
  flow = grid.at(place.row, place.column).velocity
  deadline = grid.times.cell_end(place.row, grid.times.last())
  if pig.stalls(line.slopes[place.segment], flow) {
    return Leg { from, to: Point { ..from, time: deadline }, place, speed: 0, is_stalled: true }
  }

  if flow <= 0 { return none }
  goal = grid.distances.cell_end(place.column, line.stations[place.segment + 1].distance)
  speed = pig.speed(flow)
  Leg { from, to: advance(from, speed, goal, deadline), place, speed, is_stalled: false }
}

// Moves until the goal or the deadline, whichever comes first. The time is rounded up, so that
// rounding never makes a pig faster.
fn advance(from: Point, speed: Velocity, goal: Distance, deadline: Time) -> Point {
  require speed > 0 and from.position < goal and from.time < deadline
  spec travel = rules.nanometres(result) - rules.nanometres(from)
  claim from.time < result.time <= deadline and rules.nanometres(result) <= goal * nm_per_mm
  claim travel > 0
  claim speed * (result.time - from.time - 1) < travel <= speed * (result.time - from.time)

  needed = ((goal - from.position) * nm_per_mm - from.carry).ceil_div(speed)
  if needed <= deadline - from.time { return Point { time: from.time + needed, position: goal } }

  moved = from.carry + speed * (deadline - from.time)
  Point { time: deadline, position: from.position + moved / nm_per_mm, carry: moved % nm_per_mm }
}
