// A line's elevation profile: straight segments between surveyed points.
import csv
import ./records
import ./slope { Length, Slope }
import ./slope_rules { is_judged }
import ./units { BadInput, Distance, Elevation }

// A vertical riser whose figures were rounded may seem to rise this much more than its length.
const riser_allowance = units.mm_per_metre

pub data Station { distance: Distance, elevation: Elevation }

// Segment i runs from station i to station i + 1, and has slope i.
pub type Profile {
  pub readonly stations: List<Station>,
  pub readonly slope_over: Length,
  pub readonly slopes: List<Slope>,
}
  claim @stations.size >= 2 and @slopes.size == @stations.size - 1
  claim every i in 1..@stations.size { @stations[i - 1].distance < @stations[i].distance }
  claim every station in @stations { station.distance <= @stations[@stations.size - 1].distance }
  claim is_long_enough(@stations)
  claim every i in 0..@slopes.size { is_judged(@slopes[i], @stations, i, @slope_over) }

// No segment is more than 1 m too short for its rise, or for its fall.
spec fn is_long_enough(stations: [Station]) -> Bool {
  every i in 1..stations.size {
    length = stations[i].distance - stations[i - 1].distance
    -length - 1000 <= stations[i].elevation - stations[i - 1].elevation <= length + 1000
  }
}

data Row { distance_m: units.DistanceInMetres, elevation_m: units.ElevationInMetres }
Row is csv.Csv

pub fn parse(text: Str, slope_over: Length = slope.as_surveyed) -> Profile {
  rows = records.decode<Row>(text)
  stations = rows.map(row => Station {
    distance: units.distance(row.distance_m),
    elevation: units.elevation(row.elevation_m),
  })

  Profile.new(stations, slope_over)
}

pub fn Profile.new(
  take stations: List<Station>,
  slope_over: Length = slope.as_surveyed,
) -> Profile {
  claim succeeds
    == (stations.size >= 2
      and every i in 1..stations.size { stations[i - 1].distance < stations[i].distance }
      and is_long_enough(stations))
  claim if succeeds {
    result.stations == stations and result.slope_over == slope_over
  }

  if stations.size < 2 {
    fail BadInput { message: "a line needs at least two points" }
  }

  for i in 1..stations.size {
    if stations[i].distance <= stations[i - 1].distance {
      before = units.show_metres(stations[i - 1].distance)
      after = units.show_metres(stations[i].distance)
      fail BadInput { message: "distances must increase, but {after} comes after {before}" }
    }
  }

  for i in 1..stations.size {
    (from, to) = (stations[i - 1], stations[i])
    change = (to.elevation - from.elevation).abs()
    if change > to.distance - from.distance + riser_allowance {
      segment = "between {units.show_metres(from.distance)} and {units.show_metres(to.distance)}"
      fault = "the elevation changes by {units.show_metres(change)} {segment}"
      fail BadInput { message: "{fault}, but distances must be in metres along the pipe" }
    }
  }

  slopes = List.filled_by(stations.size - 1, i => slope.of_segment(stations, i, slope_over))
  Profile { stations, slope_over, slopes }
}

pub fn Profile.start(self) -> Distance { @stations[0].distance }
pub fn Profile.end(self) -> Distance { @stations[@stations.size - 1].distance }

// A station belongs to the segment that starts there, which is the one that a pig faces.
pub fn Profile.segment_at(self, distance: Distance) -> Size {
  require @start() <= distance < @end()
  claim result + 1 < @stations.size
  claim @stations[result].distance <= distance < @stations[result + 1].distance

  @stations.partition_point(station => station.distance <= distance) - 1
}
