// How steep each segment of a profile is, for a pig.
import ./profile { Station }
import ./units { Distance }

// These are in millimetres.
pub type Length = Distance where it > 0
pub type Rise = Int where -200_000_000_000 <= it <= 200_000_000_000

// The gradient is rise / run. A pig may only pause on a segment that climbs.
pub data Slope { rise: Rise, run: Length, climbs: Bool }

pub fn of_segment(stations: [Station], segment: Size) -> Slope {
  (from, to) = (stations[segment], stations[segment + 1])
  rise = to.elevation - from.elevation
  Slope { rise, run: to.distance - from.distance, climbs: rise > 0 }
}
