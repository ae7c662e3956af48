// These tests run the real main on a simulated machine.
import server/scenarios { CommandResult, run_command, write_file }

// A kilometre of level pipe, and then a kilometre that climbs at 10%.
const line_csv = "distance_m,elevation_m\n0,0\n1000,0\n2000,100\n"

fn with_tool(scene: fn()) {
  scenarios.run(main, autostart: false, files: [("line.csv", line_csv)], scene)
}

fn refused(message: Str) -> CommandResult {
  CommandResult { exit_code: 2, stderr: "holdup: {message}\n" }
}

test "the line is read" with scenarios {
  with_tool(() => {
    expect run_command("line.csv") == CommandResult { stdout: "the line is 2000 m long\n" }
  })
}

test "a file that can't be used is named" with scenarios {
  with_tool(() => {
    expect run_command("x") == refused("x: no such file or folder")
    write_file("x", "distance_m,elevation_m\n")
    expect run_command("x") == refused("x: a line needs at least two points")
  })
}
