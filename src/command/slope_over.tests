// What --slope-over changes, and what it leaves as surveyed.
import server/scenarios { CommandResult, run_command }
import ../main {
  Route, has_no_chart, points_of, refused, refused_as_too_steep, rising_flow, save_chart,
  saved_chart, short_climb, steady, table_with, with_tool, write_inputs,
}

const wobble = "0,0\n100,0\n101,0.1\n102,0\n200,0"

// What it changes.

test "a least length evens out the rounding in a fine survey" with scenarios {
  with_tool(() => {
    points = List.filled_by(17, i => "{i * 250}e-3,{(i * 49 + 2) / 4}e-3").join("\n")
    write_inputs(points, steady(10_000))
    expect run_command("line.csv flow.csv --slope-over 2 --plan 0,until=0,every=1,slip=0")
      == CommandResult {
        stdout: table_with("0,clear,4,4,0,,4.9"),
        stderr: """
          pig 1: launched at 0:00:00, with 0% slip and 5% drive
            arrives at 0:00:04
          plan: clear from 0:00:00 to 0:00:00

          """,
      }
  })
}

test "a wobble in a level stretch needs no drive" with scenarios {
  with_tool(() => {
    write_inputs(wobble, steady(10_000))
    trials = "--plan 0,until=60,every=60,slip=0,drive=0"
    expect run_command("line.csv flow.csv --slope-over 10 {trials} {save_chart}") == CommandResult {
      stdout: table_with("0,clear,200,200,0,,0\n60,clear,260,200,0,,0"),
      stderr: """
        pig 1: launched at 0:00:00, with 0% slip and 0% drive
          arrives at 0:03:20
        plan: clear from 0:00:00 to 0:01:00

        """,
    }
  })
}

test "the least length applies to fixed pigs and to trials" with scenarios {
  with_tool(() => {
    write_inputs("0,0\n1000,10\n1010,13\n2000,22.9", rising_flow)
    trials = "--plan 1000,until=1500,every=500,slip=0"
    expect run_command("line.csv flow.csv --slope-over 50 --pig 0,slip=0,drive=5 {trials}")
      == CommandResult {
        stdout: table_with("1000,clear,2250,2000,0,,1.7\n1500,clear,2500,2000,0,,1.7"),
        stderr: """
          pig 1: launched at 0:00:00, with 0% slip and 5% drive
            stalls at 1000 m from 0:16:40 to 0:25:00
            arrives at 0:33:20
          pig 2: launched at 0:16:40, with 0% slip and 5% drive
            arrives at 0:37:30
          plan: clear from 0:16:40 to 0:25:00

          """,
      }

    expect run_command(
      "line.csv flow.csv {save_chart} --slope-over 50 --pig 0,slip=0,drive=6.8"
    ).stderr == "pig 1: launched at 0:00:00, with 0% slip and 6.8% drive\n  arrives at 0:29:10\n"
  })
}

test "a stretch slides inside each end of the line" with scenarios {
  with_tool(() => {
    write_inputs("500,0\n510,2\n1490,11.8\n1500,14.8", [(0, 1), (2000, 0.5), (10_000, 0.5)])
    trials = "--plan 0,until=1000,every=1000,slip=0,drive=3"
    expect run_command("line.csv flow.csv --slope-over 100 {trials}") == CommandResult {
      stdout: table_with("0,unfinished,10000,1490,9010,,3.9\n1000,unfinished,10000,500,9000,,15.6"),
      stderr: "plan: no launch is clear\n",
    }
  })
}

test "a line shorter than the least length is one stretch, and the last length counts"
    with scenarios {
  with_tool(() => {
    write_inputs("0,0\n10,3\n100,4", steady(10_000))
    lengths = "{each("", "--slope-over 1", "--slope-over=far")} --slope-over 5000"
    expect run_command("line.csv flow.csv {lengths} --plan 0,until=0,every=1,slip=0")
      == CommandResult {
        stdout: table_with("0,clear,100,100,0,,4"),
        stderr: """
          pig 1: launched at 0:00:00, with 0% slip and 5% drive
            arrives at 0:01:40
          plan: clear from 0:00:00 to 0:00:00

          """,
      }
  })
}

// What it leaves.

test "a wobble still holds a pig that has no flow" with scenarios {
  with_tool(() => {
    write_inputs(wobble, [(0, 1), (201, 0), (399, 1), (1000, 1)])
    trials = "--plan 0,until=100,every=100,slip=0,drive=0"
    expect run_command("line.csv flow.csv --slope-over 10 {trials}") == CommandResult {
      stdout: table_with("0,stalls,400,200,200,,\n100,no_flow,101,0.5,0,,"),
      stderr: "plan: no launch is clear\n",
    }
  })
}

test "a climb that's just the least length keeps its gradient" with scenarios {
  with_tool(() => {
    write_inputs(short_climb, rising_flow)
    expect run_command("line.csv flow.csv --slope-over 100 --plan 0,until=500,every=500,slip=0")
      == CommandResult {
        stdout: table_with("0,stalls,2000,2000,500,,10\n500,clear,2000,2000,0,,2.5"),
        stderr: """
          pig 1: launched at 0:08:20, with 0% slip and 5% drive
            arrives at 0:33:20
          plan: clear from 0:08:20 to 0:08:20

          """,
      }
  })
}

test "the chart and the check for kilometres still see the line as surveyed" with scenarios {
  with_tool(() => {
    write_inputs(wobble, steady(10_000))
    command = "line.csv flow.csv {save_chart} --pig 0,drive=10"
    (plain, plain_chart) = (run_command(command), saved_chart())
    expect run_command("{command} --slope-over 50") == plain and plain.exit_code == 0
    expect saved_chart() == plain_chart

    write_inputs(wobble.replace("0.1", "2.001"), steady(10_000))
    expect run_command("{command} --slope-over 50")
      == refused_as_too_steep("2.001 m between 100 m and 101 m")
  })
}

test "a length that's no longer than the shortest segment changes nothing" (route: Route)
    with scenarios {
  with_tool(() => {
    shortest = route.map(segment => segment.length).min() else panic("a route isn't empty")
    write_inputs(points_of(route), [(0, 1), (20_000, 4), (100_000, 3)])
    command = "line.csv flow.csv {save_chart} --pig 0 --plan 1h,until=9h,every=4h"
    (plain, plain_chart) = (run_command(command), saved_chart())
    expect run_command("{command} --slope-over {shortest}") == plain and plain.exit_code == 0
    expect saved_chart() == plain_chart
  })
}

// Refusals.

test "a least length that's refused gets no table and no chart" with scenarios {
  with_tool(() => {
    length = each("0.0004", "0", "-5", "100000000.001", "1e300", "inf", "nan", "", "10m")
    outputs =
      each("", save_chart, "--plan 0,until=500,every=500", "--plan 0,until=0,every=1 {save_chart}")
    expect run_command("line.csv flow.csv --slope-over={length} {outputs}")
      == refused("--slope-over {length}: expected a number of metres from 0.001 to 100,000,000")
    expect has_no_chart()
  })
}
