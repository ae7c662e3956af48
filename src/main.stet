import cli
import io
import system
import ./profile
import ./simulation
import ./units { BadInput }

// Charts liquid holdup along a pipeline.
data Options {
  profile: cli.File,     // CSV with distance_m and elevation_m
  simulation: cli.File,  // CSV with time_s, distance_m, holdup and velocity_m_s
}

Options is cli.Cli { profile as "PROFILE", simulation as "SIMULATION" }

fn load<T: Owned>(file: cli.File, parse: fn(Str) -> T fails BadInput) -> T {
  text = io.read_text(file.path()) catch e { fail BadInput { message: e.unquoted() } }
  parse(text) catch e { fail BadInput { message: "{file.text()}: {e.message}" } }
}

fn run(options: Options) {
  line = load(options.profile, profile.parse)
  grid = load(options.simulation, text => simulation.parse(text, line))
  Console.print("{grid.times.size()} times and {grid.distances.size()} distances")
}

fn main() -> u8 {
  options = cli.read<Options>("holdup") catch e { return cli.report(e) }
  run(options) catch e {
    return io.report(2, "holdup: {system.unquoted_line(e.message)}")
  }

  0
}
