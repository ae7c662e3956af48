// These tests run the real main on a simulated machine.
import server/scenarios { CommandResult, read_file, read_file_bytes, run_command, write_file }
import ./fixtures { Flows, profile_csv, simulation_csv }

// A kilometre of level pipe, and then a kilometre that climbs at 10%.
pub const line_csv = "distance_m,elevation_m\n0,0\n1000,0\n2000,100\n"

// The flow is 1 m/s until 1800 s, and then 2 m/s. Liquid gathers at the foot of the climb.
pub const flow_csv = """
  time_s,distance_m,holdup,velocity_m_s
  0,0,0,1
  0,1000,0,1
  0,2000,0,1
  3600,0,0,2
  3600,1000,1,2
  3600,2000,0,2
  """

const small_size = "--width 640 --height 400"

// These options save a small chart where `saved_chart` looks for it.
const chart_file = "c.ppm"
pub const save_chart = "{small_size} -o {chart_file}"

pub fn with_tool(scene: fn()) {
  scenarios.run(
    main,
    autostart: false,
    files: [("line.csv", line_csv), ("flow.csv", flow_csv)],
    scene,
  )
}

// Replaces both files. The flow is sampled at each end of the line, unless there are `distances`.
pub fn write_inputs(points: Str, flows: Flows, distances: [Str] = [], holdup: F64 = 0.3) {
  surveyed = points.split('\n').map(point => point.cut(',').0)
  ends = [surveyed[0], surveyed[surveyed.size - 1]]
  sampled = if distances.is_empty() { ends[..] } else { distances }
  write_file("line.csv", profile_csv(points))
  write_file("flow.csv", simulation_csv(flows, sampled, holdup))
}

pub fn steady(seconds: Int, flow: F64 = 1) -> Flows { [(0, flow), (seconds, flow)] }

pub fn refused(message: Str) -> CommandResult {
  CommandResult { exit_code: 2, stderr: "holdup: {message}\n" }
}

pub fn saved_chart() -> List<u8> { read_file_bytes(chart_file) else panic("there's no chart") }
pub fn has_no_chart() -> Bool { read_file_bytes(chart_file) is none }

test "the chart is saved at the size that's asked for" with scenarios {
  with_tool(() => {
    expect run_command("line.csv flow.csv {save_chart}") == CommandResult {}
    header = "P6\n640 400\n255\n"
    expect saved_chart().starts_with(header) and saved_chart().size == header.size + 640 * 400 * 3
    expect run_command("line.csv flow.csv --width {each(639, 10_001)}").stderr
      .contains("from 640 to 10000")
    expect run_command("line.csv flow.csv --height {each(399, 10_001)}").stderr
      .contains("from 400 to 10000")
  })
}

// The red, green and blue at a point of the plot, which is 440 by 199 pixels at (90, 141).
fn plotted(ppm: [u8], across: F64, down: F64) -> Int {
  (x, y) = (90 + (across * 440).to_int_clamped(0, 439), 141 + (down * 199).to_int_clamped(0, 198))
  at = "P6\n640 400\n255\n".size + (y * 640 + x) * 3
  Int(ppm[at]) * 0x10000 + Int(ppm[at + 1]) * 0x100 + ppm[at + 2]
}

test "the saved chart spans the line and the simulation, wherever they start" with scenarios {
  with_tool(() => {
    // The grid runs a kilometre past each end of the line, and has one slug that's 2 m long.
    write_file("line.csv", profile_csv("5000,0\n6000,0\n7000,100"))
    flows: Flows = [(7200, 1), (8999, 1), (9001, 2), (10_800, 2)]
    rows = simulation_csv(flows, ["4000", "5200", "5201", "5202", "8000"], holdup: 0)
    write_file("x", rows.replace("10800,5201,0,", "10800,5201,1,"))
    expect run_command("line.csv x {save_chart} --pig 2h,slip=0").stderr
      .contains("stalls at 6000 m from 2:16:40 to 2:30:00\n  arrives at 2:38:20\n")
    ppm = saved_chart()
    (dry, full, moving, stalled) = (0xfbf8e6, 0x0b1747, 0xffa600, 0xe4173e)
    expect [0.098, 0.1005, 0.103].map(across => plotted(ppm, across, 1)) == [dry, full, dry]
    expect plotted(ppm, 0, 0) == moving and plotted(ppm, 1, 2300.0 / 3600) == moving
    expect [900, 1000, 1400, 1800, 1950].map(seconds => plotted(ppm, 0.5, F64(seconds) / 3600))
      == [dry, stalled, stalled, stalled, dry]
  })
}

pub fn refused_as_too_steep(change: Str) -> CommandResult {
  refused(
    "line.csv: the elevation changes by {change}, but distances must be in metres along the pipe"
  )
}

pub fn length_warning(covered: Str, line: Str) -> Text {
  "holdup: warning: the simulation covers {covered}, but the line only runs from {line}\n"
}

test "the warning about the line's length comes before the one about holdup" with scenarios {
  with_tool(() => {
    write_inputs("0,0\n1000,0", steady(36_000), ["0", "3280.84"], holdup: 30)
    expect run_command("line.csv flow.csv {save_chart}") == CommandResult {
      stderr: length_warning("0 m to 3280.84 m", "0 m to 1000 m")
        + "holdup: warning: holdup is outside 0 to 1 in 4 of 4 rows\n",
    }
  })
}

// A segment of a real line, in metres. Its gradient is in percent.
type Segment { length: Metres, gradient: Gradient }
pub type Metres = Int where 1 <= it <= 50_000
type Gradient = Int where -100 <= it <= 100
pub type Route = List<Segment> where 1 <= it.size <= 4

pub fn length_of(route: Route) -> Int { route.sum(segment => segment.length) }

// A profile's points. Each distance is followed by `exponent`, so "e-3" gives kilometres.
pub fn points_of(route: Route, inlet: Int = 0, exponent: Str = "") -> Text {
  var distance = inlet, centimetres = 0, points = "{inlet}{exponent},0"
  for segment in route {
    distance += segment.length
    centimetres += segment.length * segment.gradient
    points += "\n{distance}{exponent},{centimetres}e-2"
  }

  points
}

test "the chart doesn't go over an input, or to a terminal" with scenarios {
  with_tool(() => {
    input = each("./line.csv", "flow.csv")
    expect run_command("line.csv flow.csv -o {input}")
      == refused("{input} is an input, and the chart would replace it")
    expect read_file("line.csv") == line_csv and read_file("flow.csv") == flow_csv
    expect run_command("line.csv flow.csv", has_terminal: true)
      == refused("a PPM can't be shown on a terminal, so name a file with -o")
  })
}

test "a chart that can't be saved is a failure" with scenarios {
  with_tool(() => {
    ended = run_command("line.csv flow.csv {small_size} -o nowhere/c.ppm")
    expect ended.exit_code == 1 and ended.stderr.starts_with("holdup: can't write the chart: ")
  })
}

const level = "0,0\n2000,0"
const short_climb = "0,0\n1000,0\n1100,10\n2000,10"
const rising_flow: Flows = [(0, 1), (3000, 2), (6000, 2)]

fn table_with(rows: Str) -> Text {
  "launch_s,result,end_s,end_m,stalled_s,meets_pig,least_drive\n{rows}\n"
}

test "a plan says which launches stall, and the drive that each needs" with scenarios {
  with_tool(() => {
    write_inputs(short_climb, rising_flow)
    ended = run_command("line.csv flow.csv --plan 0,until=25m,every=250,slip=0 {save_chart}")
    expect ended.exit_code == 0 and saved_chart().starts_with("P6\n640 400\n")
    expect ended.stdout == table_with("""
      0,stalls,2000,2000,500,,10
      250,stalls,2000,2000,250,,10
      500,clear,2000,2000,0,,2.5
      750,clear,2125,2000,0,,2.5
      1000,clear,2250,2000,0,,2.5
      1250,clear,2375,2000,0,,2.5
      1500,clear,2500,2000,0,,2.5
      """)
    expect ended.stderr == """
      pig 1: launched at 0:16:40, with 0% slip and 5% drive
        arrives at 0:37:30
      plan: clear from 0:08:20 to 0:25:00

      """
  })
}

test "a launch that's exactly the gap from a fixed pig is clear" with scenarios {
  with_tool(() => {
    write_inputs(level, steady(10_000))
    ended =
      run_command("line.csv flow.csv --pig 0:16:40,slip=0 --plan 800,slip=0,every=100,until=1299")
    expect ended.exit_code == 0
    expect ended.stdout == table_with("""
      800,clear,2800,2000,0,,0
      900,clear,2900,2000,0,,0
      1000,meets,3000,2000,0,1,0
      1100,clear,3100,2000,0,,0
      1200,clear,3200,2000,0,,0
      """)
    expect ended.stderr == """
      pig 1: launched at 0:16:40, with 0% slip and 5% drive
        arrives at 0:50:00
      pig 2: launched at 0:13:20, with 0% slip and 5% drive
        arrives at 0:46:40
      plan: clear from 0:13:20 to 0:15:00
      plan: clear from 0:18:20 to 0:20:00

      """
  })
}

test "a launch that would catch a slower pig meets it" with scenarios {
  with_tool(() => {
    write_inputs(level, steady(10_000))
    pigs = "--pig 0,slip=50 --pig 1000,slip=0"
    ended = run_command("line.csv flow.csv {pigs} --plan 1000,until=2010,every=252.5,slip=0,gap=10")
    expect ended.exit_code == 0
    expect ended.stdout == table_with("""
      1000,meets,3000,2000,0,1,0
      1252.5,meets,3253,2000,0,1,0
      1505,meets,3505,2000,0,1,0
      1757.5,meets,3758,2000,0,1,0
      2010,clear,4010,2000,0,,0
      """)
    expect ended.stderr == """
      pig 1: launched at 0:00:00, with 50% slip and 5% drive
        arrives at 1:06:40
      pig 2: launched at 0:16:40, with 0% slip and 5% drive
        arrives at 0:50:00
      pig 3: launched at 0:33:30, with 0% slip and 5% drive
        arrives at 1:06:50
      plan: clear from 0:33:30 to 0:33:30

      """
  })
}

// Plans on a level line in a steady 1 m/s, where each trial takes 2000 s.
fn plan_among(launches: [Str], wanted: Str) -> CommandResult {
  write_inputs(level, steady(10_000))
  pigs = launches.map(launch => "--pig {launch},slip=0").join(" ")
  run_command("line.csv flow.csv {pigs} --plan {wanted},every=500,slip=0")
}

fn clear_rows(launches: [Int]) -> Text {
  launches.map(launch => "{launch},clear,{launch + 2000},2000,0,,0").join("\n")
}

test "a fixed pig's launch splits a window, and its bar" with scenarios {
  with_tool(() => {
    write_inputs(level, steady(10_000))
    trials = "--plan 0,until=3000,every=500,slip=0"
    ended = run_command("line.csv flow.csv --pig 1250,slip=0 {trials} {save_chart}")
    expect ended.exit_code == 0
    expect ended.stdout == table_with(clear_rows([0, 500, 1000, 1500, 2000, 2500, 3000]))
    expect ended.stderr.ends_with("""
      pig 2: launched at 0:33:20, with 0% slip and 5% drive
        arrives at 1:06:40
      plan: clear from 0:00:00 to 0:16:40
      plan: clear from 0:25:00 to 0:50:00

      """)

    // The bars are in column 81, and the plot's 199 rows, from row 141, are 10,000 s.
    pixels = saved_chart().split_off("P6\n640 400\n255\n".size)
    expect [0, 1000, 1250, 1500, 3000].map(seconds => {
      pixels[((141 + seconds * 199 / 10_000) * 640 + 81) * 3..].starts_with([0x12, 0xa1, 0x50])
    }) == [true, true, false, true, true]
  })
}

test "of two equal halves of a split window, the earlier gives the launch" with scenarios {
  with_tool(() => {
    ended = plan_among(["750"], "0,until=1500")
    expect ended.exit_code == 0 and ended.stdout == table_with(clear_rows([0, 500, 1000, 1500]))
    expect ended.stderr.ends_with("""
      pig 2: launched at 0:00:00, with 0% slip and 5% drive
        arrives at 0:33:20
      plan: clear from 0:00:00 to 0:08:20
      plan: clear from 0:16:40 to 0:25:00

      """)
  })
}

test "fixed pigs split windows in any order, and two in one step split it once" with scenarios {
  with_tool(() => {
    ended = plan_among(["1750", "200", "300"], "0,until=2000")
    expect ended.exit_code == 0
    expect ended.stdout == table_with(clear_rows([0, 500, 1000, 1500, 2000]))
    expect ended.stderr.ends_with("""
      pig 4: launched at 0:16:40, with 0% slip and 5% drive
        arrives at 0:50:00
      plan: clear from 0:00:00 to 0:00:00
      plan: clear from 0:08:20 to 0:25:00
      plan: clear from 0:33:20 to 0:33:20

      """)
  })
}

test "a fixed pig before the first trial or after the last splits nothing" with scenarios {
  with_tool(() => {
    ended = plan_among(["250", "2200"], "500,until=2400")
    expect ended.exit_code == 0 and ended.stdout == table_with(clear_rows([500, 1000, 1500, 2000]))
    expect ended.stderr.ends_with("""
      pig 3: launched at 0:16:40, with 0% slip and 5% drive
        arrives at 0:50:00
      plan: clear from 0:08:20 to 0:33:20

      """)
  })
}

test "a fixed pig just after a trial splits a window, and one at a trial is met" with scenarios {
  with_tool(() => {
    ended = plan_among(["1001.5", "2500"], "0,until=3500,gap=1")
    (earlier, later) = (clear_rows([0, 500, 1000, 1500, 2000]), clear_rows([3000, 3500]))
    expect ended.exit_code == 0
    expect ended.stdout == table_with("{earlier}\n2500,meets,4500,2000,0,2,0\n{later}")
    expect ended.stderr.ends_with("""
      pig 3: launched at 0:08:20, with 0% slip and 5% drive
        arrives at 0:41:40
      plan: clear from 0:00:00 to 0:16:40
      plan: clear from 0:25:00 to 0:33:20
      plan: clear from 0:50:00 to 0:58:20

      """)
  })
}

const shut_in: Flows = [(0, 1), (1000, 0), (2000, 1), (5000, 1)]

test "a launch may lose its flow, or run out of time" with scenarios {
  with_tool(() => {
    write_inputs(level, shut_in)
    ended = run_command("line.csv flow.csv --plan 0,until=5000,every=1000,slip=0")
    expect ended.exit_code == 0
    expect ended.stdout == table_with("""
      0,no_flow,500,500,0,,
      1000,no_flow,1000,0,0,,
      2000,clear,4000,2000,0,,0
      3000,clear,5000,2000,0,,0
      4000,unfinished,5000,1000,0,,
      5000,unfinished,5000,0,0,,
      """)
    expect ended.stderr == """
      pig 1: launched at 0:33:20, with 0% slip and 5% drive
        arrives at 1:06:40
      plan: clear from 0:33:20 to 0:50:00

      """
  })
}

test "a fixed pig at a cross is in the way of later launches" with scenarios {
  with_tool(() => {
    write_inputs(level, shut_in)
    ended = run_command("line.csv flow.csv --pig 0,slip=0 --plan 1000,until=3000,every=1000,slip=0")
    expect ended.exit_code == 0
    expect ended.stdout == table_with("""
      1000,no_flow,1000,0,0,,
      2000,meets,4000,2000,0,1,0
      3000,meets,5000,2000,0,1,0
      """)
    expect ended.stderr == """
      pig 1: launched at 0:00:00, with 0% slip and 5% drive
        has no forward flow at 500 m at 0:08:20, and isn't followed further
      plan: no launch is clear

      """
  })
}

test "a launch with a hundredth too little drive never arrives" with scenarios {
  with_tool(() => {
    write_inputs("0,0\n570,0\n870,100", steady(7200, flow: 3))
    ended = run_command("line.csv flow.csv --plan 0:00:30,until=1:00:00,every=0:30:00,drive=3.7")
    expect ended.exit_code == 0
    expect ended.stdout
      == table_with("30,unfinished,7200,570,6970,,3.71\n1830,unfinished,7200,570,5170,,3.71")
    expect ended.stderr == "plan: no launch is clear\n"
  })
}

test "a plan that's refused gets no table and no chart" with scenarios {
  with_tool(() => {
    write_inputs(level, steady(10_000))
    expect run_command("line.csv flow.csv {save_chart} --plan 0,until=10000,every=1")
      == refused("--plan 0,until=10000,every=1: that's 10,001 trials, and the most is 10,000")
    good = "--plan 0,until=1000,every=500"
    expect run_command("line.csv flow.csv {save_chart} {good} {each(good, good.replace(" ", "="))}")
      == refused("--plan can only be given once")
    expect run_command("line.csv flow.csv {good} -o flow.csv")
      == refused("flow.csv is an input, and the chart would replace it")
    expect has_no_chart()
  })
}

test "a chart that can't be saved gets no table" with scenarios {
  with_tool(() => {
    ended = run_command("line.csv flow.csv --plan 0,until=0,every=1 {small_size} -o nowhere/c.ppm")
    expect ended.exit_code == 1 and ended.stderr.starts_with("holdup: can't write the chart: ")
    expect ended.stdout == ""
  })
}

test "windows come after the pigs' reports, and before any warning" with scenarios {
  with_tool(() => {
    write_inputs("0,0\n1000,0", steady(36_000), ["0", "3000"], holdup: 30)
    expect run_command("line.csv flow.csv --plan 0,until=1,every=0.5,slip=0,drive=7").stderr
      == "pig 1: launched at 0:00:01, with 0% slip and 7% drive\n  arrives at 0:16:41\n"
        + "plan: clear from 0:00:00 to 0:00:01\n"
        + length_warning("0 m to 3000 m", "0 m to 1000 m")
        + "holdup: warning: holdup is outside 0 to 1 in 4 of 4 rows\n"
  })
}

test "the chart has the chosen pig and the window, and no other trial" with scenarios {
  with_tool(() => {
    expect run_command("line.csv flow.csv {save_chart} --pig 20m,slip=0").exit_code == 0
    named = saved_chart()
    expect run_command("line.csv flow.csv {save_chart} --plan 0,until=30m,every=10m,slip=0").stderr
      .ends_with("plan: clear from 0:20:00 to 0:30:00\n")
    planned = saved_chart()

    // From the plot's first row down, they only differ by a bar of 34 rows of 5 pixels.
    start = "P6\n640 400\n255\n".size + 141 * 640 * 3
    changed = List
      .filled_by((400 - 141) * 640, pixel => pixel)
      .filter(pixel => named[start + pixel * 3..][..3] != planned[start + pixel * 3..][..3])
    expect changed.size == 34 * 5
    expect changed[0] == 66 * 640 + 79 and changed.last() == 99 * 640 + 83
  })
}

test "only a second --plan is refused, and the help doesn't invite one" with scenarios {
  with_tool(() => {
    write_file("./--plan", flow_csv)
    expect run_command(
      "-o a.ppm {save_chart} --plan 0,until=0,every=1 -- line.csv --plan"
    ).exit_code == 0
    expect run_command("--help").stdout.count("can be repeated") == 1
  })
}

test "a least length evens out the rounding in a fine survey" with scenarios {
  with_tool(() => {
    points = List.filled_by(17, i => "{i * 250}e-3,{(i * 49 + 2) / 4}e-3").join("\n")
    write_inputs(points, steady(10_000))
    expect run_command("line.csv flow.csv --slope-over 2 --plan 0,until=0,every=1,slip=0")
      == CommandResult {
        stdout: table_with("0,clear,4,4,0,,4.9"),
        stderr: """
          pig 1: launched at 0:00:00, with 0% slip and 5% drive
            arrives at 0:00:04
          plan: clear from 0:00:00 to 0:00:00

          """,
      }
  })
}

const wobble = "0,0\n100,0\n101,0.1\n102,0\n200,0"

test "a wobble in a level stretch needs no drive" with scenarios {
  with_tool(() => {
    write_inputs(wobble, steady(10_000))
    trials = "--plan 0,until=60,every=60,slip=0,drive=0"
    expect run_command("line.csv flow.csv --slope-over 10 {trials} {save_chart}") == CommandResult {
      stdout: table_with("0,clear,200,200,0,,0\n60,clear,260,200,0,,0"),
      stderr: """
        pig 1: launched at 0:00:00, with 0% slip and 0% drive
          arrives at 0:03:20
        plan: clear from 0:00:00 to 0:01:00

        """,
    }
  })
}

test "a wobble still holds a pig that has no flow" with scenarios {
  with_tool(() => {
    write_inputs(wobble, [(0, 1), (201, 0), (399, 1), (1000, 1)])
    trials = "--plan 0,until=100,every=100,slip=0,drive=0"
    expect run_command("line.csv flow.csv --slope-over 10 {trials}") == CommandResult {
      stdout: table_with("0,stalls,400,200,200,,\n100,no_flow,101,0.5,0,,"),
      stderr: "plan: no launch is clear\n",
    }
  })
}

test "a climb that's just the least length keeps its gradient" with scenarios {
  with_tool(() => {
    write_inputs(short_climb, rising_flow)
    expect run_command("line.csv flow.csv --slope-over 100 --plan 0,until=500,every=500,slip=0")
      == CommandResult {
        stdout: table_with("0,stalls,2000,2000,500,,10\n500,clear,2000,2000,0,,2.5"),
        stderr: """
          pig 1: launched at 0:08:20, with 0% slip and 5% drive
            arrives at 0:33:20
          plan: clear from 0:08:20 to 0:08:20

          """,
      }
  })
}

test "the least length applies to fixed pigs and to trials" with scenarios {
  with_tool(() => {
    write_inputs("0,0\n1000,10\n1010,13\n2000,22.9", rising_flow)
    trials = "--plan 1000,until=1500,every=500,slip=0"
    expect run_command("line.csv flow.csv --slope-over 50 --pig 0,slip=0,drive=5 {trials}")
      == CommandResult {
        stdout: table_with("1000,clear,2250,2000,0,,1.7\n1500,clear,2500,2000,0,,1.7"),
        stderr: """
          pig 1: launched at 0:00:00, with 0% slip and 5% drive
            stalls at 1000 m from 0:16:40 to 0:25:00
            arrives at 0:33:20
          pig 2: launched at 0:16:40, with 0% slip and 5% drive
            arrives at 0:37:30
          plan: clear from 0:16:40 to 0:25:00

          """,
      }

    expect run_command(
      "line.csv flow.csv {save_chart} --slope-over 50 --pig 0,slip=0,drive=6.8"
    ).stderr == "pig 1: launched at 0:00:00, with 0% slip and 6.8% drive\n  arrives at 0:29:10\n"
  })
}

test "a stretch slides inside each end of the line" with scenarios {
  with_tool(() => {
    write_inputs("500,0\n510,2\n1490,11.8\n1500,14.8", [(0, 1), (2000, 0.5), (10_000, 0.5)])
    trials = "--plan 0,until=1000,every=1000,slip=0,drive=3"
    expect run_command("line.csv flow.csv --slope-over 100 {trials}") == CommandResult {
      stdout: table_with("0,unfinished,10000,1490,9010,,3.9\n1000,unfinished,10000,500,9000,,15.6"),
      stderr: "plan: no launch is clear\n",
    }
  })
}

test "a line shorter than the least length is one stretch, and the last length counts"
    with scenarios {
  with_tool(() => {
    write_inputs("0,0\n10,3\n100,4", steady(10_000))
    lengths = "{each("", "--slope-over 1", "--slope-over=far")} --slope-over 5000"
    expect run_command("line.csv flow.csv {lengths} --plan 0,until=0,every=1,slip=0")
      == CommandResult {
        stdout: table_with("0,clear,100,100,0,,4"),
        stderr: """
          pig 1: launched at 0:00:00, with 0% slip and 5% drive
            arrives at 0:01:40
          plan: clear from 0:00:00 to 0:00:00

          """,
      }
  })
}

test "a least length that's refused gets no table and no chart" with scenarios {
  with_tool(() => {
    length = each("0.0004", "0", "-5", "100000000.001", "1e300", "inf", "nan", "", "10m")
    outputs =
      each("", save_chart, "--plan 0,until=500,every=500", "--plan 0,until=0,every=1 {save_chart}")
    expect run_command("line.csv flow.csv --slope-over={length} {outputs}")
      == refused("--slope-over {length}: expected a number of metres from 0.001 to 100,000,000")
    expect has_no_chart()
  })
}

test "the chart and the check for kilometres still see the line as surveyed" with scenarios {
  with_tool(() => {
    write_inputs(wobble, steady(10_000))
    command = "line.csv flow.csv {save_chart} --pig 0,drive=10"
    (plain, plain_chart) = (run_command(command), saved_chart())
    expect run_command("{command} --slope-over 50") == plain and plain.exit_code == 0
    expect saved_chart() == plain_chart

    write_inputs(wobble.replace("0.1", "2.001"), steady(10_000))
    expect run_command("{command} --slope-over 50")
      == refused_as_too_steep("2.001 m between 100 m and 101 m")
  })
}

test "a length that's no longer than the shortest segment changes nothing" (route: Route)
    with scenarios {
  with_tool(() => {
    shortest = route.map(segment => segment.length).min() else panic("a route isn't empty")
    write_inputs(points_of(route), [(0, 1), (20_000, 4), (100_000, 3)])
    command = "line.csv flow.csv {save_chart} --pig 0 --plan 1h,until=9h,every=4h"
    (plain, plain_chart) = (run_command(command), saved_chart())
    expect run_command("{command} --slope-over {shortest}") == plain and plain.exit_code == 0
    expect saved_chart() == plain_chart
  })
}
