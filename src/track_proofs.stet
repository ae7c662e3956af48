// Why pigs that only differ in their drive share a track until one of them stalls.
part of track

// The track is made of the legs that `follow` would give its pig, and stops where that would.
pub spec fn is_followed(track: Track, line: Profile, grid: Grid) -> Bool {
  track.start == Point { time: track.pig.launch, position: line.start() }
    and (every leg in track.legs { leg_from(leg.from, track.pig, line, grid) == leg })
    and (every leg in track.legs { rules.is_lawful(leg, track.pig, line, grid) })
    and leg_from(track.end, track.pig, line, grid) is none
    and (track.ending == :arrived) == (track.end.position == line.end())
}

spec fn leg_from(point: Point, pig: Pig, line: Profile, grid: Grid) -> Leg? {
  is_under_way = line.start() <= point.position < line.end() and point.time < grid.times.last()
  if is_under_way { next_leg(pig, line, grid, point) } else { none }
}

pub spec fn can_climb(pig: Pig, legs: [Leg], line: Profile, grid: Grid) -> Bool {
  every leg in legs { not rules.is_too_steep(leg.place, pig, line, grid) }
}

// If one track has no stall, another has none just if its pig can climb all of the first.
pub proof fn drive_only_decides_stalls(one: Track, other: Track, line: Profile, grid: Grid) {
  require are_alike(one, other, line, grid)
  claim if not one.has_stalled() {
    other.has_stalled() != can_climb(other.pig, one.legs, line, grid)
  }

  claim if not one.has_stalled() and not other.has_stalled() { one.end == other.end }

  if one.has_stalled() { return }
  if can_climb(other.pig, one.legs, line, grid) or not other.has_stalled() {
    share_legs(one, other, line, grid, one.legs.size)
    share_a_leg(one.end, one.pig, other.pig, line, grid)
    prove other.legs.size == one.legs.size by { goes_on(other, one.legs.size, line, grid) }
  }
}

// Both are followed from the same launch, with the same slip.
pub spec fn are_alike(one: Track, other: Track, line: Profile, grid: Grid) -> Bool {
  is_followed(one, line, grid)
    and is_followed(other, line, grid)
    and one.pig.launch == other.pig.launch
    and one.pig.slip == other.pig.slip
}

proof fn share_legs(one: Track, other: Track, line: Profile, grid: Grid, count: Int) {
  require are_alike(one, other, line, grid) and not one.has_stalled()
  require can_climb(other.pig, one.legs, line, grid) or not other.has_stalled()
  require 0 <= count <= one.legs.size
  claim count <= other.legs.size
  claim every i in 0..count { one.legs[i] == other.legs[i] }
  claim every i in 0..count {
    not rules.is_too_steep(one.legs[i].place, other.pig, line, grid)
  }

  if count == 0 { return }
  share_legs(one, other, line, grid, count - 1)
  goes_on(one, count - 1, line, grid)
  goes_on(other, count - 1, line, grid)
  share_a_leg(one.legs[count - 1].from, one.pig, other.pig, line, grid)
}

// After so many legs, the track has the next one, if there is one.
proof fn goes_on(track: Track, count: Int, line: Profile, grid: Grid) {
  require is_followed(track, line, grid) and 0 <= count <= track.legs.size

  spec point = if count == 0 { track.start } else { track.legs[count - 1].to }
  claim point == if count < track.legs.size { track.legs[count].from } else { track.end }
  claim leg_from(point, track.pig, line, grid) == track.legs.get(count)
}

proof fn share_a_leg(point: Point, one: Pig, other: Pig, line: Profile, grid: Grid) {
  require one.slip == other.slip
  claim (leg_from(point, one, line, grid) is none) == (leg_from(point, other, line, grid) is none)
  claim if leg_from(point, one, line, grid) is some(leg)
      and leg_from(point, other, line, grid) is some(theirs) {
    theirs.is_stalled == rules.is_too_steep(leg.place, other, line, grid)
      and (leg.is_stalled or theirs.is_stalled or leg == theirs)
  }
}
