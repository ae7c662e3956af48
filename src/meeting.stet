// Finds whether two pigs ever come too close to each other.
import ./plan_rules as rules
import ./track { Track, nm_per_mm }
import ./units { Time }

// Millimetres, from 1 m to 100,000 km.
pub type Gap = Int where 1000 <= it <= 100_000_000_000

// Whether the pigs are less than `gap` apart at any microsecond when both are in the line. The
// simulation ends at `last_time`.
pub fn meets(one: Track, other: Track, gap: Gap, last_time: Time) -> Bool {
  claim terminates
  claim result == rules.ever_meet(one, other, gap, last_time)

  last = min(leaves_at(one, last_time), leaves_at(other, last_time))
  var time: Int = max(one.start.time, other.start.time), one_leg: Size = 0, other_leg: Size = 0
  while time <= last {
    // Each turn covers a stretch in which neither pig's speed changes, and skips no microsecond.
    invariant every t in 0..time { not rules.are_too_close(one, other, t, gap, last_time) }
    decreases last + 1 - time

    a = motion_at(one, time, edit one_leg)
    b = motion_at(other, time, edit other_leg)
    next = min(min(a.until, b.until), last + 1)
    lead = a.nanometres - b.nanometres
    if comes_within(gap, lead, a.speed - b.speed, next - time) {
      spec closest = time + closest_micro(lead, a.speed - b.speed, next - time)
      prove rules.are_too_close(one, other, closest, gap, last_time)
      return true
    }

    prove every t in time..next { not rules.are_too_close(one, other, t, gap, last_time) } by {
      stays_outside(gap, lead, a.speed - b.speed, next - time, t - time)
    }

    time = next
  }

  false
}

// A pig that doesn't arrive stays where its path ends.
fn leaves_at(track: Track, last_time: Time) -> Time {
  if track.ending == :arrived { track.end.time } else { last_time }
}

// Where a pig is, and the speed that gives its place at each microsecond before `until`.
data Motion { nanometres: Int, speed: Int, until: Int }

// Moves `leg` past those that are over by this time, so that a track is only read once.
fn motion_at(track: Track, time: Time, edit leg: Size) -> Motion {
  proved require track.start.time <= time and are_over(track, leg, time)
  claim are_over(track, leg, time)
  claim time < result.until and 0 <= result.speed <= 1_000_000
  claim every t in time..result.until {
    rules.place_at(track, t) == result.nanometres + result.speed * (t - time)
  }

  while leg < track.legs.size and track.legs[leg].to.time <= time { leg += 1 }
  current = track.legs.get(leg)
    else return Motion { nanometres: track.end.nanometres(), speed: 0, until: Int.max_value() }
  nanometres = current.from.nanometres() + current.speed * (time - current.from.time)
  Motion { nanometres, speed: current.speed, until: current.to.time }
}

spec fn are_over(track: Track, legs: Int, time: Int) -> Bool {
  0 <= legs <= track.legs.size and every i in 0..legs { track.legs[i].to.time <= time }
}

// The lead is in nanometres, and changes by `gain` in each of so many microseconds but the first.
// That's a millimetre at most, so one pig can't pass another without coming within the gap.
fn comes_within(gap: Gap, lead: Int, gain: Int, micros: Int) -> Bool {
  proved require micros > 0 and gain.abs() <= nm_per_mm
  claim if result {
    (lead + gain * closest_micro(lead, gain, micros)).abs() < gap * nm_per_mm
  }

  last_lead = lead + gain * (micros - 1)
  min(lead, last_lead) < gap * nm_per_mm and max(lead, last_lead) > -gap * nm_per_mm
}

// When the lead is least, to within a microsecond.
spec fn closest_micro(lead: Int, gain: Int, micros: Int) -> Int {
  if (lead > 0 and gain < 0) or (lead < 0 and gain > 0) {
    min(lead.abs() / gain.abs(), micros - 1)
  } else {
    0
  }
}

proof fn stays_outside(gap: Gap, lead: Int, gain: Int, micros: Int, micro: Int) {
  require 0 <= micro < micros and gain.abs() <= nm_per_mm
  require not comes_within(gap, lead, gain, micros)
  claim (lead + gain * micro).abs() >= gap * nm_per_mm
}
