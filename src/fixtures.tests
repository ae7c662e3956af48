// Small lines and simulations, for the tests of several modules.
import ./profile { Profile, Station }
import ./simulation { Grid, Sample }
import ./slope { Length }

pub const second = 1_000_000

// Stations are a kilometre apart, and elevations are in metres.
pub fn line_of(elevations: [Int], slope_over: Length = slope.as_surveyed) -> Profile {
  stations = List.filled_by(elevations.size, i => Station {
    distance: i * 1_000_000,
    elevation: elevations[i] * 1000,
  })

  Profile.new(stations, slope_over)
}

// Takes a row of velocities for each time. Columns are `spacing` apart, and rows `step` apart.
pub fn grid_of(rows: [List<Int>], step: Int, spacing: Int = 1_000_000) -> Grid {
  var samples = List<Sample>()
  for row, velocities in rows {
    for column, velocity in velocities {
      samples.push(Sample { time: row * step, distance: column * spacing, holdup: 0, velocity })
    }
  }

  Grid.new(samples)
}

// Each line of `points` is a distance and an elevation, in metres.
pub fn profile_csv(points: Str) -> Text { "distance_m,elevation_m\n{points}\n" }

// Times in seconds, each with a flow in metres a second that's the same all along the line.
pub type Flows = List<(Int, F64)>

// The distances are in metres, as they're to be written.
pub fn simulation_csv(flows: Flows, distances: [Str], holdup: F64) -> Text {
  var text = "time_s,distance_m,holdup,velocity_m_s\n"
  for (time, flow) in flows {
    for distance in distances { text += "{time},{distance},{holdup},{flow}\n" }
  }

  text
}
