// Finds whether two pigs ever come too close to each other.
import ./track { Track, nm_per_mm }
import ./units { Time }

// Millimetres, from 1 m to 100,000 km.
pub type Gap = Int where 1000 <= it <= 100_000_000_000

// Whether the pigs are less than `gap` apart at any microsecond when both are in the line. The
// simulation ends at `last_time`.
pub fn meets(one: Track, other: Track, gap: Gap, last_time: Time) -> Bool {
  last = min(leaves_at(one, last_time), leaves_at(other, last_time))
  var time: Int = max(one.start.time, other.start.time), one_leg: Size = 0, other_leg: Size = 0
  while time <= last {
    a = motion_at(one, time, edit one_leg)
    b = motion_at(other, time, edit other_leg)
    next = min(min(a.until, b.until), last + 1)
    lead = a.nanometres - b.nanometres
    if comes_within(gap, lead, a.speed - b.speed, next - time) { return true }
    time = next
  }

  false
}

// A pig that doesn't arrive stays where its path ends.
fn leaves_at(track: Track, last_time: Time) -> Time {
  if track.ending == :arrived { track.end.time } else { last_time }
}

// Where a pig is, and the speed that gives its place at each microsecond before `until`.
data Motion { nanometres: Int, speed: Int, until: Int }

// Moves `leg` past those that are over by this time, so that a track is only read once.
fn motion_at(track: Track, time: Time, edit leg: Size) -> Motion {
  while leg < track.legs.size and track.legs[leg].to.time <= time { leg += 1 }
  current = track.legs.get(leg)
    else return Motion { nanometres: track.end.nanometres(), speed: 0, until: Int.max_value() }
  nanometres = current.from.nanometres() + current.speed * (time - current.from.time)
  Motion { nanometres, speed: current.speed, until: current.to.time }
}

// The lead is in nanometres, and changes by `gain` in each of so many microseconds but the first.
// That's a millimetre at most, so one pig can't pass another without coming within the gap.
fn comes_within(gap: Gap, lead: Int, gain: Int, micros: Int) -> Bool {
  last_lead = lead + gain * (micros - 1)
  min(lead, last_lead) < gap * nm_per_mm and max(lead, last_lead) > -gap * nm_per_mm
}
