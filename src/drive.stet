// Finds the drive that a launch needs.
import ./pig { Drive, Pig, drive_needed, max_drive }
import ./profile { Profile }
import ./simulation { Grid }
import ./track { Track }

// The least drive with which this track's pig would arrive without a stall, or none if no drive
// would do.
//
// Drive doesn't change a pig's speed, so all that never stall share one track. If this isn't it,
// the strongest pig's is, or there's none.
pub fn least_for(followed: Track, line: Profile, grid: Grid) -> Drive? {
  require grid.times.first() <= followed.pig.launch <= grid.times.last()

  if not followed.has_stalled() { return least_along(followed, line, grid) }
  strongest = track.follow(Pig { ..followed.pig, drive: max_drive }, line, grid)
  if strongest.has_stalled() { none } else { least_along(strongest, line, grid) }
}

// The track has no stall.
fn least_along(followed: Track, line: Profile, grid: Grid) -> Drive? {
  if followed.ending != :arrived { return none }

  var least: Drive = 0
  for leg in followed.legs {
    (behind, ahead) = (line.stations[leg.place.segment], line.stations[leg.place.segment + 1])
    flow = grid.at(leg.place.row, leg.place.column).velocity
    needed = Drive.of(drive_needed(behind, ahead, flow)) else panic("its pig didn't stall")
    least = max(least, needed)
  }

  least
}
