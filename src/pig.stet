// A pig, and how it answers to the flow and the slope.
import ./slope { Slope }
import ./units { Time, Velocity }

// Slip and drive are counted in hundredths of a percent, so this is 100%.
pub const whole = 10_000

// The share of the flow velocity that's lost through the pig's bypass.
pub type Slip = Int where 0 <= it < whole

// The steepest gradient that the pig can climb in a flow of 1 m/s.
pub type Drive = Int where 0 <= it <= max_drive
pub const max_drive = 100 * whole

pub data Pig { launch: Time, slip: Slip = 500, drive: Drive = 500 }

// Rounds up to a whole mm/s, so that slip alone never stops a pig.
pub fn Pig.speed(self, flow: Velocity) -> Velocity {
  require flow > 0
  claim 0 < result <= flow
  claim result == (flow * (whole - @slip)).ceil_div(whole)

  flow - flow * @slip / whole
}

// The pig's push comes from the pressure drop across its bypass, so it grows with the square of the
// flow. The pig stalls if rise / run > drive * (flow / 1 m/s)^2, which is multiplied out here.
pub fn Pig.stalls(self, slope: Slope, flow: Velocity) -> Bool {
  (rise, run) = (i128(slope.rise), i128(slope.run))
  slope.climbs and (flow <= 0 or rise * whole * 1000 * 1000 > run * @drive * flow * flow)
}

// The least drive that doesn't stall a pig here, which may be more than is allowed.
pub fn drive_needed(slope: Slope, flow: Velocity) -> i128 {
  require flow > 0
  claim result >= 0
  claim every drive: Drive {
    (drive < result)
      == (slope.climbs and slope.rise * 10_000_000_000 > slope.run * drive * flow * flow)
  }

  if not slope.climbs or slope.rise <= 0 { return 0 }
  (rise, run) = (i128(slope.rise), i128(slope.run))
  (rise * whole * 1000 * 1000 - 1) / (run * flow * flow) + 1  // This rounds up.
}
