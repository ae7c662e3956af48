// Finds the drive that a launch needs.
import ./pig { Drive, Pig, drive_needed, max_drive }
import ./profile { Profile }
import ./simulation { Grid }
import ./track

// The least drive with which this pig would arrive without a stall, or none if no drive would do.
//
// Drive doesn't change a pig's speed, so all that never stall share the strongest one's track.
pub fn least_for(pig: Pig, line: Profile, grid: Grid) -> Drive? {
  require grid.times.first() <= pig.launch <= grid.times.last()

  strongest = track.follow(Pig { ..pig, drive: max_drive }, line, grid)
  if strongest.ending != :arrived or strongest.has_stalled() { return none }

  var least: Drive = 0
  for leg in strongest.legs {
    (behind, ahead) = (line.stations[leg.place.segment], line.stations[leg.place.segment + 1])
    flow = grid.at(leg.place.row, leg.place.column).velocity
    needed = Drive.of(drive_needed(behind, ahead, flow)) else panic("the strongest didn't stall")
    least = max(least, needed)
  }

  least
}
