// A pig, and how it answers to the flow and the slope.
import ./profile { Station }
import ./units { Time, Velocity }

// Slip and drive are counted in hundredths of a percent, so this is 100%.
pub const whole = 10_000

// The share of the flow velocity that's lost through the pig's bypass.
pub type Slip = Int where 0 <= it < whole

// The steepest gradient that the pig can climb in a flow of 1 m/s.
pub type Drive = Int where 0 <= it <= max_drive
pub const max_drive = 100 * whole

pub data Pig { launch: Time, slip: Slip = 500, drive: Drive = 500 }

// Rounds up to a whole mm/s, so that slip alone never stops a pig.
pub fn Pig.speed(self, flow: Velocity) -> Velocity {
  require flow > 0
  claim 0 < result <= flow
  claim result == (flow * (whole - @slip)).ceil_div(whole)

  flow - flow * @slip / whole
}

// The pig's push comes from the pressure drop across its bypass, so it grows with the square of the
// flow. The pig stalls if rise / run > drive * (flow / 1 m/s)^2, which is multiplied out here.
pub fn Pig.stalls(self, from: Station, to: Station, flow: Velocity) -> Bool {
  rise: i128 = to.elevation - from.elevation
  run: i128 = to.distance - from.distance
  push: i128 = max(flow, 0)
  rise > 0 and rise * whole * 1000 * 1000 > run * @drive * push * push
}

// The least drive that doesn't stall a pig here, which may be more than is allowed.
pub fn drive_needed(from: Station, to: Station, flow: Velocity) -> i128 {
  require from.distance < to.distance and flow > 0
  claim result >= 0
  claim every drive: Drive {
    (drive < result)
      == (to.elevation > from.elevation
        and (to.elevation - from.elevation) * 10_000_000_000
          > (to.distance - from.distance) * drive * flow * flow)
  }

  rise: i128 = to.elevation - from.elevation
  if rise <= 0 { return 0 }
  run: i128 = to.distance - from.distance
  (rise * whole * 1000 * 1000 - 1) / (run * flow * flow) + 1  // This rounds up.
}
