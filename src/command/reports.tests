// What's said of each pig's run.
import server/scenarios { CommandResult, run_command, write_file }
import ../fixtures { profile_csv, simulation_csv }
import ../main { flow_csv, has_no_chart, refused, save_chart, steady, with_tool, write_inputs }

test "each pig's run is reported" with scenarios {
  with_tool(() => {
    pigs = "--pig 0,slip=20 -p 100s,slip=0,drive=10 --pig 59m"
    expect run_command("line.csv flow.csv {save_chart} {pigs}") == CommandResult {
      stderr: """
        pig 1: launched at 0:00:00, with 20% slip and 5% drive
          stalls at 1000 m from 0:20:50 to 0:30:00
          arrives at 0:40:25
        pig 2: launched at 0:01:40, with 0% slip and 10% drive
          arrives at 0:32:30
        pig 3: launched at 0:59:00, with 5% slip and 5% drive
          is still in the line, at 114 m, when the simulation ends at 1:00:00

        """,
    }
  })
}

test "each stall is reported once, even one that outlasts the simulation" with scenarios {
  with_tool(() => {
    speeds: List<F64> = [1, 1, 1, 1, 1, 1, 1, 2, 0, -1, 1]
    flows = List.filled_by(speeds.size, i => (i * 200, speeds[i]))
    write_file("x", simulation_csv(flows, ["0", "2000"], holdup: 0))
    expect run_command("line.csv x {save_chart} --pig 0,slip=0") == CommandResult {
      stderr: """
        pig 1: launched at 0:00:00, with 0% slip and 5% drive
          stalls at 1000 m from 0:16:40 to 0:21:40
          stalls at 1400 m from 0:25:00 to 0:33:20
          is still in the line, at 1400 m, when the simulation ends at 0:33:20

        """,
    }
  })
}

test "a pig that stalls with each surge is reported beside one that arrives" with scenarios {
  with_tool(() => {
    surges = List.filled_by(73, i => (i * 200, if i % 2 == 0 { 1.5 } else { 0.8 }))
    write_inputs("0,0\n10000,600", surges)
    ended = run_command("line.csv flow.csv {save_chart} --pig 1h --pig 0,drive=10")
    expect ended.exit_code == 0 and ended.stderr.count("stalls at") == 27
    expect ended.stderr.ends_with("""
        is still in the line, at 7694.999 m, when the simulation ends at 4:00:00
      pig 2: launched at 0:00:00, with 5% slip and 10% drive
        arrives at 2:32:44

      """)
  })
}

test "a pig that never leaves the inlet is reported beside one that arrives" with scenarios {
  with_tool(() => {
    write_inputs("0,0\n10,2\n1000,2", steady(3000))
    expect run_command("line.csv flow.csv {save_chart} --pig 0 --pig 980,drive=30")
      == CommandResult {
        stderr: """
          pig 1: launched at 0:00:00, with 5% slip and 5% drive
            stalls at 0 m from 0:00:00 to 0:50:00
            is still in the line, at 0 m, when the simulation ends at 0:50:00
          pig 2: launched at 0:16:20, with 5% slip and 30% drive
            arrives at 0:33:53

          """,
      }
  })
}

test "a pig's place is reported as the profile measures it, and not from the inlet" with scenarios {
  with_tool(() => {
    write_file("x", profile_csv("500,0\n2000,0"))
    expect run_command("x flow.csv {save_chart} --pig 59m,slip=0").stderr
      .ends_with("  is still in the line, at 620 m, when the simulation ends at 1:00:00\n")
  })
}

test "a pig that loses its flow on the level is reported" with scenarios {
  with_tool(() => {
    write_file("x", flow_csv.replace("0,1000,0,1", "0,1000,0,-0.1"))
    expect run_command("line.csv x {save_chart} --pig 0,slip=0").stderr
      .ends_with("  has no forward flow at 500 m at 0:08:20, and isn't followed further\n")
  })
}

test "a launch outside the simulation is refused, and nothing is saved" with scenarios {
  with_tool(() => {
    expect run_command("line.csv flow.csv {save_chart} --pig 2h")
      == refused("--pig 2h: the simulation only runs from 0 s to 3600 s")
    expect has_no_chart()
  })
}
