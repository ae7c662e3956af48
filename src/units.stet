// The whole-number units that the program works in, and the SI units that its files use.
//
// The ranges are far beyond any pipeline. They're here so that the pig's arithmetic is exact.

pub const micros_per_second = 1_000_000
pub const mm_per_metre = 1000

// Millimetres along the pipe.
pub type Distance = Int where 0 <= it <= 100_000_000_000

// Millimetres above the profile's datum.
pub type Elevation = Int where -100_000_000_000 <= it <= 100_000_000_000

// Microseconds on the simulation's clock.
pub type Time = Int where 0 <= it <= 1_000_000_000_000_000

// Millimetres a second, which is negative where the flow runs back toward the inlet.
pub type Velocity = Int where -1_000_000 <= it <= 1_000_000

pub type DistanceInMetres = F64 where 0 <= it <= 1e8, "must be from 0 to 100,000,000"
pub type ElevationInMetres = F64 where -1e8 <= it <= 1e8, "must be within 100,000,000 of 0"
pub type TimeInSeconds = F64 where 0 <= it <= 1e9, "must be from 0 to 1,000,000,000"
pub type MetresPerSecond = F64 where -1000 <= it <= 1000, "must be within 1,000 of 0"

pub type Percent = Decimal(2)
type Thousandths = Decimal(3)
type Millionths = Decimal(6)

// Input that can't be used, with a message that says what to mend.
pub data BadInput { message: Text }

fn to_whole(value: F64, parts_per_unit: Int) -> Int {
  (value * F64(parts_per_unit)).round().to_int() else panic("its type bounds it")
}

pub fn distance(metres: DistanceInMetres) -> Distance {
  Distance.of(to_whole(metres, mm_per_metre)) else panic("it's in range")
}

pub fn elevation(metres: ElevationInMetres) -> Elevation {
  Elevation.of(to_whole(metres, mm_per_metre)) else panic("it's in range")
}

pub fn time(seconds: TimeInSeconds) -> Time {
  Time.of(to_whole(seconds, micros_per_second)) else panic("it's in range")
}

pub fn velocity(speed: MetresPerSecond) -> Velocity {
  Velocity.of(to_whole(speed, mm_per_metre)) else panic("it's in range")
}

// These are exact, and have no trailing zeros.
pub fn as_seconds(micros: Int) -> Text { Millionths.units(micros).text().without_trailing_zeros() }
pub fn as_metres(mm: Int) -> Text { Thousandths.units(mm).text().without_trailing_zeros() }

pub fn show_seconds(micros: Int) -> Text { "{as_seconds(micros)} s" }
pub fn show_metres(mm: Int) -> Text { "{as_metres(mm)} m" }

expect distance(2.3) == 2300
expect distance(0.0004) == 0
expect distance(1e8) == 100_000_000_000
expect elevation(-1e8) == -100_000_000_000
expect time(1e9) == 1_000_000_000_000_000
expect velocity(-1.2346) == -1235
expect show_seconds(60_250_000) == "60.25 s"
expect show_metres(1_200_500) == "1200.5 m"
expect show_metres(0) == "0 m"
