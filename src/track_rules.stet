// What a pig's track has to be like. These are only used in claims, and they're deliberately
// written apart from the code that moves the pig.
import ./pig { Pig }
import ./profile { Profile }
import ./simulation { Grid, Sample }
import ./track { Leg, Place, Point, Stall }

// Each leg starts where the one before it ended.
pub spec fn is_unbroken(start: Point, legs: [Leg], end: Point) -> Bool {
  if legs.size == 0 { return start == end }
  legs[0].from == start
    and legs[legs.size - 1].to == end
    and every i in 1..legs.size { legs[i - 1].to == legs[i].from }
}

// What must never happen, whatever the pig's slip and drive: it doesn't go backwards, pass the end
// of the line, outrun the flow, or pause anywhere but on a climb.
pub spec fn is_harmless(leg: Leg, line: Profile, grid: Grid) -> Bool {
  stays_in_its_place(leg, line, grid)
    and leg.from.position <= leg.to.position <= outlet(line)
    and 0 <= travel(leg) <= max(flow_at(leg.place, grid), 0) * duration(leg)
    and (travel(leg) > 0 or rise(leg.place, line) > 0)
}

// The same limit on speed, with no rows or columns. At each microsecond and millimetre of a leg,
// the pig is no faster than a sample that's as near as any other, by its own time and distance.
pub proof fn never_outruns_the_nearest_sample(
  leg: Leg,
  line: Profile,
  grid: Grid,
  time: Int,
  position: Int,
) {
  require is_harmless(leg, line, grid)
  require leg.from.time <= time < leg.to.time, leg.from.position <= position <= last_mm(leg)
  claim any sample in grid.samples {
    is_nearest(sample, time, position, grid)
      and travel(leg) <= max(sample.velocity, 0) * duration(leg)
  }

  (row, column) = (leg.place.row, leg.place.column)
  local = grid.samples[row * grid.distances.samples.size + column]
  prove local.time == grid.times.samples[row] and local.distance == grid.distances.samples[column]
  grid.times.cell_is_nearest(time, row)
  grid.distances.cell_is_nearest(position, column)
}

spec fn is_nearest(sample: Sample, time: Int, position: Int, grid: Grid) -> Bool {
  every other in grid.samples {
    (sample.time - time).abs() <= (other.time - time).abs()
      and (sample.distance - position).abs() <= (other.distance - position).abs()
  }
}

// The pig stands still if the climb is too steep for it. Otherwise it moves at the flow less its
// slip, to within a microsecond.
pub spec fn is_lawful(leg: Leg, pig: Pig, line: Profile, grid: Grid) -> Bool {
  if not stays_in_its_place(leg, line, grid) { return false }
  if is_too_steep(leg.place, pig, line, grid) { return leg.is_stalled and travel(leg) == 0 }
  speed = (flow_at(leg.place, grid) * (10_000 - pig.slip)).ceil_div(10_000)
  not leg.is_stalled
    and leg.speed == speed
    and speed * (duration(leg) - 1) < travel(leg) <= speed * duration(leg)
}

// A leg's speed takes the pig from its start to its end, to within a microsecond.
pub spec fn keeps_its_speed(leg: Leg) -> Bool {
  0 <= leg.speed and leg.speed * (duration(leg) - 1) <= travel(leg) <= leg.speed * duration(leg)
}

// A leg takes some time, and is marked as stalled just if the pig doesn't move.
pub spec fn is_truly_marked(leg: Leg) -> Bool {
  duration(leg) > 0 and leg.is_stalled == (travel(leg) == 0)
}

// The stall runs from the start of a stalled leg to the end of one, and at no time in between is
// the pig moving, or anywhere else.
pub spec fn is_a_pause(stall: Stall, legs: [Leg]) -> Bool {
  stall.from.time < stall.to.time
    and stall.from.position == stall.to.position
    and (any leg in legs { leg.is_stalled and leg.from == stall.from })
    and (any leg in legs { leg.is_stalled and leg.to == stall.to })
    and every leg in legs {
      if leg.from.time < stall.to.time and stall.from.time < leg.to.time {
        travel(leg) == 0 and leg.from.position == stall.from.position
      }
    }
}

// Whenever the pig stands still, it's in one of the stalls.
pub spec fn has_every_pause(stalls: [Stall], legs: [Leg]) -> Bool {
  every leg in legs {
    if travel(leg) == 0 {
      any stall in stalls {
        stall.from.time <= leg.from.time and leg.to.time <= stall.to.time
      }
    }
  }
}

// The stalls are in order, and one pause is never shown as two.
pub spec fn are_apart(stalls: [Stall]) -> Bool {
  every i in 1..stalls.size { stalls[i - 1].to.time < stalls[i].from.time }
}

// What the report and the chart call a stall is always on a climb.
pub proof fn every_stall_is_on_a_climb(pig: Pig, line: Profile, grid: Grid) {
  require grid.times.samples[0] <= pig.launch <= last_time(grid)
  claim every stall in track.follow(pig, line, grid).stalls() {
    is_on_a_climb(stall.from.position, line)
  }
}

spec fn is_on_a_climb(position: Int, line: Profile) -> Bool {
  any i in 0..line.stations.size - 1 {
    line.stations[i].distance <= position < line.stations[i + 1].distance
      and line.stations[i].elevation < line.stations[i + 1].elevation
  }
}

// There's no forward flow at this point, and no climb.
pub spec fn is_becalmed(point: Point, place: Place, line: Profile, grid: Grid) -> Bool {
  is_in(place, point.time, point.position, line, grid)
    and flow_at(place, grid) <= 0
    and rise(place, line) <= 0
}

// The leg's first and last microsecond and millimetre are all in its place, so the flow and the
// slope there are the local ones all along it.
spec fn stays_in_its_place(leg: Leg, line: Profile, grid: Grid) -> Bool {
  leg.from.time < leg.to.time <= last_time(grid)
    and is_in(leg.place, leg.from.time, leg.from.position, line, grid)
    and is_in(leg.place, leg.to.time - 1, last_mm(leg), line, grid)
}

spec fn last_mm(leg: Leg) -> Int {
  max(leg.from.position, if leg.to.carry > 0 { leg.to.position } else { leg.to.position - 1 })
}

spec fn is_in(place: Place, time: Int, position: Int, line: Profile, grid: Grid) -> Bool {
  place.segment + 1 < line.stations.size
    and line.stations[place.segment].distance <= position
    and position < line.stations[place.segment + 1].distance
    and grid.times.is_in_cell(time, place.row)
    and grid.distances.is_in_cell(position, place.column)
}

// Only a segment that climbs as surveyed can be too steep, whatever gradient it's judged to have.
// Drive is in hundredths of a percent and flow in mm/s, which gives the factor of 10^10.
pub spec fn is_too_steep(place: Place, pig: Pig, line: Profile, grid: Grid) -> Bool {
  slope = line.slopes[place.segment]
  flow = flow_at(place, grid)
  rise(place, line) > 0
    and (flow <= 0 or slope.rise * 10_000_000_000 > slope.run * pig.drive * flow * flow)
}

spec fn rise(place: Place, line: Profile) -> Int {
  line.stations[place.segment + 1].elevation - line.stations[place.segment].elevation
}

spec fn flow_at(place: Place, grid: Grid) -> Int {
  grid.samples[place.row * grid.distances.samples.size + place.column].velocity
}

pub spec fn inlet(line: Profile) -> Int { line.stations[0].distance }
pub spec fn outlet(line: Profile) -> Int { line.stations[line.stations.size - 1].distance }
pub spec fn last_time(grid: Grid) -> Int { grid.times.samples[grid.times.samples.size - 1] }

pub spec fn nanometres(point: Point) -> Int { point.position * 1_000_000 + point.carry }
spec fn travel(leg: Leg) -> Int { nanometres(leg.to) - nanometres(leg.from) }
spec fn duration(leg: Leg) -> Int { leg.to.time - leg.from.time }
