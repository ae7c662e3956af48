// The two checks for distances that were given in kilometres.
import server/scenarios { CommandResult, run_command }
import ../main {
  Metres, Route, has_no_chart, length_of, length_warning, points_of, refused_as_too_steep,
  save_chart, saved_chart, steady, with_tool, write_inputs,
}

// These are in millimetres.
type Length = Int where 1 <= it <= 10_000_000_000
type Overhang = Int where 0 <= it <= 10_000_000_000

fn in_metres(mm: Int) -> Text { "{mm}e-3" }

// A profile that's too steep is refused.

test "a profile in kilometres that rises by more than its length is refused" with scenarios {
  with_tool(() => {
    write_inputs("0,-300\n40,-300\n40.3,-5", steady(36_000, flow: 2), ["0", "40300"])
    expect run_command("line.csv flow.csv {each(save_chart, "")} --pig 0")
      == refused_as_too_steep("295 m between 40 m and 40.3 m")
    expect has_no_chart()
  })
}

test "the first segment that's too short is named, even if it falls" with scenarios {
  with_tool(() => {
    write_inputs("0,100\n100,100\n110,88.999\n120,500", steady(36_000))
    expect run_command("line.csv flow.csv {save_chart}")
      == refused_as_too_steep("11.001 m between 100 m and 110 m")
    expect has_no_chart()
  })
}

test "a riser may rise 1 m more than its length, to the nearest millimetre" with scenarios {
  with_tool(() => {
    write_inputs("0,0\n100,0\n110,11", steady(36_000))
    expect run_command("line.csv flow.csv {save_chart} --pig 0,slip=0,drive=110") == CommandResult {
      stderr: "pig 1: launched at 0:00:00, with 0% slip and 110% drive\n  arrives at 0:01:50\n",
    }

    write_inputs("0,0\n100,0\n110,11.0004", steady(36_000))
    expect run_command("line.csv flow.csv {save_chart} --pig 0,slip=0") == CommandResult {
      stderr: """
        pig 1: launched at 0:00:00, with 0% slip and 5% drive
          stalls at 100 m from 0:01:40 to 10:00:00
          is still in the line, at 100 m, when the simulation ends at 10:00:00

        """,
    }
  })
}

// A simulation that's over twice as long as the line gets a warning.

test "a level profile in kilometres is charted, with a warning after the reports" with scenarios {
  with_tool(() => {
    write_inputs("0,0\n40.35,0.5", steady(36_000, flow: 2), ["0", "40350"])
    expect run_command("line.csv flow.csv {save_chart} --pig 0") == CommandResult {
      stderr: "pig 1: launched at 0:00:00, with 5% slip and 5% drive\n  arrives at 0:00:21\n"
        + length_warning("0 m to 40350 m", "0 m to 40.35 m"),
    }

    expect saved_chart().starts_with("P6\n640 400\n")
  })
}

test "a simulation may span twice the line's length without a warning, and no more" with scenarios {
  with_tool(() => {
    write_inputs("1000,0\n2000,0", steady(36_000), ["500", "2500"])
    expect run_command("line.csv flow.csv {save_chart} --pig 0,slip=0") == CommandResult {
      stderr: "pig 1: launched at 0:00:00, with 0% slip and 5% drive\n  arrives at 0:16:40\n",
    }

    write_inputs("1000,0\n2000,0", steady(36_000), ["500", "2500.001"])
    expect run_command("line.csv flow.csv {save_chart}")
      == CommandResult { stderr: length_warning("500 m to 2500.001 m", "1000 m to 2000 m") }
  })
}

test "a warning comes just if more of the simulation is off the line than on it" (
  length: Length,
  before: Overhang,
  after: Overhang,
  first: Overhang,
  has_pig: Bool,
) with scenarios {
  with_tool(() => {
    // Drawn overhangs seldom add up to the line's length, so try that too, and a millimetre more.
    tie = max(length - before, 0)
    beyond = each(after, tie, tie + 1)
    (inlet, outlet) = (first + before, first + before + length)
    points = "{in_metres(inlet)},0\n{in_metres(outlet)},0"
    write_inputs(points, steady(36_000), [in_metres(first), in_metres(outlet + beyond)])
    ended = run_command("line.csv flow.csv {save_chart} {if has_pig { "--pig 0" } else { "" }}")
    expect ended.exit_code == 0 and saved_chart().starts_with("P6\n640 400\n")
    expect ended.stderr.starts_with("pig 1: ") == has_pig
    expect ended.stderr.count("holdup: warning: the simulation covers ")
      == if before + beyond > length { 1 } else { 0 }
  })
}

// Between them, the checks catch any profile in kilometres, if its simulation is in metres.

test "no profile in kilometres gets an answer without a word" (inlet: Metres, route: Route)
    with scenarios {
  with_tool(() => {
    in_kilometres = points_of(route, inlet, "e-3")
    write_inputs(in_kilometres, steady(36_000), ["{inlet}", "{inlet + length_of(route)}"])
    ended = run_command("line.csv flow.csv {save_chart} --pig 0")
    if has_no_chart() {
      expect ended.exit_code == 2 and not ended.stderr.contains("pig 1")
    } else {
      expect ended.exit_code == 0 and ended.stderr.contains("but the line only runs from")
    }
  })
}
