// These tests run the real main on a simulated machine. This file has the helpers that they share,
// and then the tests of what's written, where and in what order. The rest are in command/.
import server/scenarios { CommandResult, read_file, read_file_bytes, run_command, write_file }
import ./fixtures { Flows, profile_csv, simulation_csv }

// A kilometre of level pipe, and then a kilometre that climbs at 10%.
pub const line_csv = "distance_m,elevation_m\n0,0\n1000,0\n2000,100\n"

// The flow is 1 m/s until 1800 s, and then 2 m/s. Liquid gathers at the foot of the climb.
pub const flow_csv = """
  time_s,distance_m,holdup,velocity_m_s
  0,0,0,1
  0,1000,0,1
  0,2000,0,1
  3600,0,0,2
  3600,1000,1,2
  3600,2000,0,2
  """

pub fn with_tool(scene: fn()) {
  scenarios.run(
    main,
    autostart: false,
    files: [("line.csv", line_csv), ("flow.csv", flow_csv)],
    scene,
  )
}

// Other inputs.

// Replaces both files. The flow is sampled at each end of the line, unless there are `distances`.
pub fn write_inputs(points: Str, flows: Flows, distances: [Str] = [], holdup: F64 = 0.3) {
  surveyed = points.split('\n').map(point => point.cut(',').0)
  ends = [surveyed[0], surveyed[surveyed.size - 1]]
  sampled = if distances.is_empty() { ends[..] } else { distances }
  write_file("line.csv", profile_csv(points))
  write_file("flow.csv", simulation_csv(flows, sampled, holdup))
}

pub fn steady(seconds: Int, flow: F64 = 1) -> Flows { [(0, flow), (seconds, flow)] }

pub const level = "0,0\n2000,0"
pub const short_climb = "0,0\n1000,0\n1100,10\n2000,10"
pub const rising_flow: Flows = [(0, 1), (3000, 2), (6000, 2)]

// A segment of a real line, in metres. Its gradient is in percent.
pub data Segment { length: Metres, gradient: Gradient }
pub type Metres = Int where 1 <= it <= 50_000
type Gradient = Int where -100 <= it <= 100
pub type Route = List<Segment> where 1 <= it.size <= 4

pub fn length_of(route: Route) -> Int { route.sum(segment => segment.length) }

// A profile's points. Each distance is followed by `exponent`, so "e-3" gives kilometres.
pub fn points_of(route: Route, inlet: Int = 0, exponent: Str = "") -> Text {
  var distance = inlet, centimetres = 0, points = "{inlet}{exponent},0"
  for segment in route {
    distance += segment.length
    centimetres += segment.length * segment.gradient
    points += "\n{distance}{exponent},{centimetres}e-2"
  }

  points
}

// What a run gives.

const small_size = "--width 640 --height 400"

// These options save a small chart where `saved_chart` looks for it.
const chart_file = "c.ppm"
pub const save_chart = "{small_size} -o {chart_file}"

pub fn saved_chart() -> List<u8> { read_file_bytes(chart_file) else panic("there's no chart") }
pub fn has_no_chart() -> Bool { read_file_bytes(chart_file) is none }

// The red, green and blue at a point of the plot, which is 440 by 199 pixels at (90, 141).
fn plotted(ppm: [u8], across: F64, down: F64) -> Int {
  (x, y) = (90 + (across * 440).to_int_clamped(0, 439), 141 + (down * 199).to_int_clamped(0, 198))
  at = "P6\n640 400\n255\n".size + (y * 640 + x) * 3
  Int(ppm[at]) * 0x10000 + Int(ppm[at + 1]) * 0x100 + ppm[at + 2]
}

pub fn table_with(rows: Str) -> Text {
  "launch_s,result,end_s,end_m,stalled_s,meets_pig,least_drive\n{rows}\n"
}

pub fn refused(message: Str) -> CommandResult {
  CommandResult { exit_code: 2, stderr: "holdup: {message}\n" }
}

pub fn refused_as_too_steep(change: Str) -> CommandResult {
  refused(
    "line.csv: the elevation changes by {change}, but distances must be in metres along the pipe"
  )
}

pub fn length_warning(covered: Str, line: Str) -> Text {
  "holdup: warning: the simulation covers {covered}, but the line only runs from {line}\n"
}

// The chart.

test "the chart is saved at the size that's asked for" with scenarios {
  with_tool(() => {
    expect run_command("line.csv flow.csv {save_chart}") == CommandResult {}
    header = "P6\n640 400\n255\n"
    expect saved_chart().starts_with(header) and saved_chart().size == header.size + 640 * 400 * 3
    expect run_command("line.csv flow.csv --width {each(639, 10_001)}").stderr
      .contains("from 640 to 10000")
    expect run_command("line.csv flow.csv --height {each(399, 10_001)}").stderr
      .contains("from 400 to 10000")
  })
}

test "the saved chart spans the line and the simulation, wherever they start" with scenarios {
  with_tool(() => {
    // The grid runs a kilometre past each end of the line, and has one slug that's 2 m long.
    write_file("line.csv", profile_csv("5000,0\n6000,0\n7000,100"))
    flows: Flows = [(7200, 1), (8999, 1), (9001, 2), (10_800, 2)]
    rows = simulation_csv(flows, ["4000", "5200", "5201", "5202", "8000"], holdup: 0)
    write_file("x", rows.replace("10800,5201,0,", "10800,5201,1,"))
    expect run_command("line.csv x {save_chart} --pig 2h,slip=0").stderr
      .contains("stalls at 6000 m from 2:16:40 to 2:30:00\n  arrives at 2:38:20\n")
    ppm = saved_chart()
    (dry, full, moving, stalled) = (0xfbf8e6, 0x0b1747, 0xffa600, 0xe4173e)
    expect [0.098, 0.1005, 0.103].map(across => plotted(ppm, across, 1)) == [dry, full, dry]
    expect plotted(ppm, 0, 0) == moving and plotted(ppm, 1, 2300.0 / 3600) == moving
    expect [900, 1000, 1400, 1800, 1950].map(seconds => plotted(ppm, 0.5, F64(seconds) / 3600))
      == [dry, stalled, stalled, stalled, dry]
  })
}

// Where the chart can't go.

test "the chart doesn't go over an input, or to a terminal" with scenarios {
  with_tool(() => {
    input = each("./line.csv", "flow.csv")
    expect run_command("line.csv flow.csv -o {input}")
      == refused("{input} is an input, and the chart would replace it")
    expect read_file("line.csv") == line_csv and read_file("flow.csv") == flow_csv
    expect run_command("line.csv flow.csv", has_terminal: true)
      == refused("a PPM can't be shown on a terminal, so name a file with -o")
  })
}

test "a chart that can't be saved is a failure" with scenarios {
  with_tool(() => {
    ended = run_command("line.csv flow.csv {small_size} -o nowhere/c.ppm")
    expect ended.exit_code == 1 and ended.stderr.starts_with("holdup: can't write the chart: ")
  })
}

test "a chart that can't be saved gets no table" with scenarios {
  with_tool(() => {
    wanted = each("0,until=0,every=1", "0,until=500,every=500")
    ended = run_command("line.csv flow.csv --plan {wanted} {small_size} -o nowhere/c.ppm")
    expect ended.exit_code == 1 and ended.stderr.starts_with("holdup: can't write the chart: ")
    expect ended.stdout == ""
  })
}

// The order of refusals and messages.

test "a pig is refused before a second plan, a plan, and the chart's destination" with scenarios {
  with_tool(() => {
    write_inputs(level, steady(10_000))
    inputs = [read_file("line.csv"), read_file("flow.csv")]
    (good, bad) = ("--plan 0,until=500,every=500", "--plan 0,until=0")
    (options, why) = each(
      (
        "--pig 0,gap=5 {bad} {each("", good)}",
        "--pig 0,gap=5: only slip=PERCENT and drive=PERCENT can follow the time, once each",
      ),
      ("{good} {each(bad, "--plan=0,until=0,every=1")}", "--plan can only be given once"),
      (bad, "{bad}: every=TIME is missing"),
      (good, "./flow.csv is an input, and the chart would replace it"),
    )

    expect run_command("line.csv flow.csv -o ./flow.csv {options}") == refused(why)
    expect [read_file("line.csv"), read_file("flow.csv")] == inputs
  })
}

test "the warning about the line's length comes before the one about holdup" with scenarios {
  with_tool(() => {
    write_inputs("0,0\n1000,0", steady(36_000), ["0", "3280.84"], holdup: 30)
    expect run_command("line.csv flow.csv {save_chart}") == CommandResult {
      stderr: length_warning("0 m to 3280.84 m", "0 m to 1000 m")
        + "holdup: warning: holdup is outside 0 to 1 in 4 of 4 rows\n",
    }
  })
}

test "windows come after the pigs' reports, and before any warning" with scenarios {
  with_tool(() => {
    write_inputs("0,0\n1000,0", steady(36_000), ["0", "3000"], holdup: 30)
    expect run_command("line.csv flow.csv --plan 0,until=1,every=0.5,slip=0,drive=7").stderr
      == "pig 1: launched at 0:00:01, with 0% slip and 7% drive\n  arrives at 0:16:41\n"
        + "plan: clear from 0:00:00 to 0:00:01\n"
        + length_warning("0 m to 3000 m", "0 m to 1000 m")
        + "holdup: warning: holdup is outside 0 to 1 in 4 of 4 rows\n"
  })
}
