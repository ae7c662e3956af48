// These tests run the real main on a simulated machine.
import server/scenarios { CommandResult, run_command, write_file }

// A kilometre of level pipe, and then a kilometre that climbs at 10%.
const line_csv = "distance_m,elevation_m\n0,0\n1000,0\n2000,100\n"

// The flow is 1 m/s until 1800 s, and then 2 m/s. Liquid gathers at the foot of the climb.
const flow_csv = """
  time_s,distance_m,holdup,velocity_m_s
  0,0,0,1
  0,1000,0,1
  0,2000,0,1
  3600,0,0,2
  3600,1000,1,2
  3600,2000,0,2
  """

fn with_tool(scene: fn()) {
  scenarios.run(
    main,
    autostart: false,
    files: [("line.csv", line_csv), ("flow.csv", flow_csv)],
    scene,
  )
}

fn refused(message: Str) -> CommandResult {
  CommandResult { exit_code: 2, stderr: "holdup: {message}\n" }
}

test "both files are read" with scenarios {
  with_tool(() => {
    expect run_command("line.csv flow.csv") == CommandResult { stdout: "2 times and 3 distances\n" }
  })
}

test "a file that can't be used is named" with scenarios {
  with_tool(() => {
    expect run_command("x flow.csv") == refused("x: no such file or folder")
    write_file("x", "distance_m,elevation_m\n")
    expect run_command("x flow.csv") == refused("x: a line needs at least two points")
    write_file("x", "time_s,distance_m,holdup,velocity_m_s\n")
    expect run_command("line.csv x")
      == refused("x: a grid needs at least two times and two distances")
  })
}
