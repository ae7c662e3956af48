// Finds the drive that a launch needs.
import ./pig { Drive, Pig, drive_needed, max_drive }
import ./plan_rules { arrives_freely }
import ./profile { Profile }
import ./simulation { Grid }
import ./track { Track }

// The least drive with which this track's pig would arrive without a stall, or none if no drive
// would do.
//
// Drive doesn't change a pig's speed, so all that never stall share one track. If this isn't it,
// the strongest pig's is, or there's none.
pub fn least_for(followed: Track, line: Profile, grid: Grid) -> Drive? {
  require grid.times.first() <= followed.pig.launch <= grid.times.last()
  proved require track.is_followed(followed, line, grid)
  claim is_least(result, followed, line, grid)

  if not followed.has_stalled() { return least_along(followed, line, grid) }
  strongest = track.follow(Pig { ..followed.pig, drive: max_drive }, line, grid)
  if not strongest.has_stalled() { return least_along(strongest, line, grid) }

  prove every other: Track {
    if track.are_alike(strongest, other, line, grid) { other.has_stalled() }
  } by {
    if track.are_alike(strongest, other, line, grid) {
      track.drive_only_decides_stalls(other, strongest, line, grid)
    }
  }

  none
}

// Of the pigs with this track's launch and slip, just those with this drive or more arrive freely.
pub spec fn is_least(answer: Drive?, followed: Track, line: Profile, grid: Grid) -> Bool {
  every other: Track {
    if track.are_alike(followed, other, line, grid) {
      arrives_freely(other) == (answer is some(least) and other.pig.drive >= least)
    }
  }
}

fn least_along(followed: Track, line: Profile, grid: Grid) -> Drive? {
  proved require track.is_followed(followed, line, grid) and not followed.has_stalled()
  claim is_least(result, followed, line, grid)

  prove every other: Track {
    if track.are_alike(followed, other, line, grid) {
      arrives_freely(other)
        == (followed.ending == :arrived and track.can_climb(other.pig, followed.legs, line, grid))
    }
  } by {
    if track.are_alike(followed, other, line, grid) {
      track.drive_only_decides_stalls(followed, other, line, grid)
    }
  }

  if followed.ending != :arrived { return none }

  var least: Drive = 0
  for i, leg in followed.legs {
    invariant every drive: Drive {
      (drive >= least)
        == track.can_climb(Pig { ..followed.pig, drive }, followed.legs[..i], line, grid)
    }

    slope = line.slopes[leg.place.segment]
    flow = grid.at(leg.place.row, leg.place.column).velocity
    needed = Drive.of(drive_needed(slope, flow)) else panic("its pig didn't stall")
    least = max(least, needed)
  }

  least
}
