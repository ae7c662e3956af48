// What a plan's answers have to mean. These are only used in claims, and they're deliberately
// written apart from the code that works the answers out.
import ./simulation { Grid }
import ./track { Track }
import ./track_rules { nanometres }

// Where a pig is at a microsecond from its launch on. After its last leg, it stays where it is.
pub spec fn place_at(track: Track, time: Int) -> Int {
  i = track.legs.find_where(leg => time < leg.to.time) else return nanometres(track.end)
  nanometres(track.legs[i].from) + track.legs[i].speed * (time - track.legs[i].from.time)
}

spec fn is_in_line(track: Track, time: Int, last_time: Int) -> Bool {
  track.start.time <= time <= if track.ending == :arrived { track.end.time } else { last_time }
}

pub spec fn are_too_close(one: Track, other: Track, time: Int, gap: Int, last_time: Int) -> Bool {
  is_in_line(one, time, last_time)
    and is_in_line(other, time, last_time)
    and (place_at(one, time) - place_at(other, time)).abs() < gap * 1_000_000
}

pub spec fn ever_meet(one: Track, other: Track, gap: Int, last_time: Int) -> Bool {
  any time: Int { are_too_close(one, other, time, gap, last_time) }
}

// The pig gets to the outlet, and never stands still on the way.
pub spec fn arrives_freely(track: Track) -> Bool {
  track.ending == :arrived and every leg in track.legs { nanometres(leg.from) < nanometres(leg.to) }
}

pub spec fn is_clear(track: Track, fixed: [Track], gap: Int, grid: Grid) -> Bool {
  arrives_freely(track) and every other in fixed {
    not ever_meet(track, other, gap, track_rules.last_time(grid))
  }
}

pub proof fn pigs_launched_together_meet(one: Track, other: Track, gap: Int, last_time: Int) {
  require one.start.time <= last_time and gap > 0
  claim if one.start == other.start { ever_meet(one, other, gap, last_time) }

  // At that time, both are in the line and at the same place.
  is_launched(one, last_time)
  is_launched(other, last_time)
}

proof fn is_launched(track: Track, last_time: Int) {
  claim if track.start.time <= last_time { is_in_line(track, track.start.time, last_time) }
  claim place_at(track, track.start.time) == nanometres(track.start)
}
