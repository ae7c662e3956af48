// What a segment's slope has to be. These are only used in claims, and they're deliberately
// written apart from the code that works it out.
import ./profile { Profile, Station }
import ./slope { Length, Slope }

pub spec fn is_a_line(stations: [Station]) -> Bool {
  stations.size >= 2
    and every i in 1..stations.size { stations[i - 1].distance < stations[i].distance }
}

// This is the slope of the segment that starts at station i, when it's judged over `least`.
pub spec fn is_judged(slope: Slope, stations: [Station], i: Int, least: Int) -> Bool {
  (from, to) = (stations[i], stations[i + 1])
  if slope.climbs != (from.elevation < to.elevation) { return false }
  if to.distance - from.distance >= least {
    return slope.run == to.distance - from.distance and slope.rise == to.elevation - from.elevation
  }

  (start, end) = stretch(stations, i, least)
  slope.run == end - start and any foot: Int {
    is_elevation(foot, start, stations) and is_elevation(foot + slope.rise, end, stations)
  }
}

spec fn stretch(stations: [Station], i: Int, least: Int) -> (Int, Int) {
  (inlet, outlet) = (stations[0].distance, stations[stations.size - 1].distance)
  start =
    stations[i].distance - (least - (stations[i + 1].distance - stations[i].distance)).ceil_div(2)
  if outlet - inlet < least { return (inlet, outlet) }
  if start < inlet { return (inlet, inlet + least) }
  if start + least > outlet { return (outlet - least, outlet) }
  (start, start + least)
}

pub spec fn is_elevation(elevation: Int, distance: Int, stations: [Station]) -> Bool {
  any i in 1..stations.size {
    is_nearest(elevation, distance, stations[i - 1], stations[i])
  }
}

// The point is over the segment. It's half a millimetre above it at most, or less than that below.
pub spec fn is_nearest(elevation: Int, distance: Int, from: Station, to: Station) -> Bool {
  (rise, run) = (to.elevation - from.elevation, to.distance - from.distance)
  from.distance <= distance <= to.distance
    and -run < 2 * ((elevation - from.elevation) * run - rise * (distance - from.distance)) <= run
}

// A length that's no longer than the shortest segment leaves every slope as it is with no option.
pub proof fn a_short_length_changes_nothing(stations: List<Station>, least: Length) {
  require every i in 1..stations.size { least <= stations[i].distance - stations[i - 1].distance }
  claim if Profile.new(stations, least) returns judged and Profile.new(stations) returns plain {
    judged.stations == plain.stations and judged.slopes == plain.slopes
  }
}
