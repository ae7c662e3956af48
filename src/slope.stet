// How steep each segment of a profile is, for a pig.
import ./profile { Station }
import ./slope_rules as rules
import ./units { Distance, Elevation }

// These are in millimetres.
pub type Length = Distance where it > 0
pub type Rise = Int where -200_000_000_000 <= it <= 200_000_000_000

// No segment is shorter than this, so each keeps its own gradient.
pub const as_surveyed: Length = 1

// The gradient is rise / run, and may be that of a longer stretch than the segment. `climbs` is
// always about the segment itself, since a pig mustn't pause on one that doesn't.
pub data Slope { rise: Rise, run: Length, climbs: Bool }

// A segment that's shorter than `least` takes the gradient of a stretch around its middle.
pub fn of_segment(stations: [Station], segment: Size, least: Length) -> Slope {
  proved require rules.is_a_line(stations) and segment + 1 < stations.size
  claim never panics
  claim rules.is_judged(result, stations, segment, least)

  (from, to) = (stations[segment], stations[segment + 1])
  climbs = to.elevation > from.elevation
  if to.distance - from.distance >= least {
    return Slope { rise: to.elevation - from.elevation, run: to.distance - from.distance, climbs }
  }

  (inlet, outlet) = (stations[0].distance, stations[stations.size - 1].distance)
  run = min(least, outlet - inlet)
  start = (from.distance + to.distance - run).floor_div(2).clamp(inlet, outlet - run)
  Slope { rise: elevation_at(stations, start + run) - elevation_at(stations, start), run, climbs }
}

// To the nearest millimetre, with halves going to the higher.
fn elevation_at(stations: [Station], distance: Distance) -> Elevation {
  proved require rules.is_a_line(stations)
  require stations[0].distance <= distance <= stations[stations.size - 1].distance
  claim rules.is_elevation(result, distance, stations)

  ahead = stations.partition_point(station => station.distance < distance)
  to = stations[ahead]
  if to.distance == distance { return to.elevation }
  from = stations[ahead - 1]
  rise: i128 = to.elevation - from.elevation
  run: i128 = to.distance - from.distance
  Elevation(from.elevation + (2 * rise * (distance - from.distance) + run).floor_div(2 * run))
}
