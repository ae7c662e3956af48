// What --plan says of each trial, and which plans are refused.
import server/scenarios { CommandResult, run_command, write_file }
import ../fixtures { Flows }
import ../main {
  flow_csv, has_no_chart, level, refused, rising_flow, save_chart, saved_chart, short_climb, steady,
  table_with, with_tool, write_inputs,
}

const shut_in: Flows = [(0, 1), (1000, 0), (2000, 1), (5000, 1)]

// Each trial's result.

test "a plan says which launches stall, and the drive that each needs" with scenarios {
  with_tool(() => {
    write_inputs(short_climb, rising_flow)
    ended = run_command("line.csv flow.csv --plan 0,until=25m,every=250,slip=0 {save_chart}")
    expect ended.exit_code == 0 and saved_chart().starts_with("P6\n640 400\n")
    expect ended.stdout == table_with("""
      0,stalls,2000,2000,500,,10
      250,stalls,2000,2000,250,,10
      500,clear,2000,2000,0,,2.5
      750,clear,2125,2000,0,,2.5
      1000,clear,2250,2000,0,,2.5
      1250,clear,2375,2000,0,,2.5
      1500,clear,2500,2000,0,,2.5
      """)
    expect ended.stderr == """
      pig 1: launched at 0:16:40, with 0% slip and 5% drive
        arrives at 0:37:30
      plan: clear from 0:08:20 to 0:25:00

      """
  })
}

test "a launch with a hundredth too little drive never arrives" with scenarios {
  with_tool(() => {
    write_inputs("0,0\n570,0\n870,100", steady(7200, flow: 3))
    ended = run_command("line.csv flow.csv --plan 0:00:30,until=1:00:00,every=0:30:00,drive=3.7")
    expect ended.exit_code == 0
    expect ended.stdout
      == table_with("30,unfinished,7200,570,6970,,3.71\n1830,unfinished,7200,570,5170,,3.71")
    expect ended.stderr == "plan: no launch is clear\n"
  })
}

test "a launch may lose its flow, or run out of time" with scenarios {
  with_tool(() => {
    write_inputs(level, shut_in)
    ended = run_command("line.csv flow.csv --plan 0,until=5000,every=1000,slip=0")
    expect ended.exit_code == 0
    expect ended.stdout == table_with("""
      0,no_flow,500,500,0,,
      1000,no_flow,1000,0,0,,
      2000,clear,4000,2000,0,,0
      3000,clear,5000,2000,0,,0
      4000,unfinished,5000,1000,0,,
      5000,unfinished,5000,0,0,,
      """)
    expect ended.stderr == """
      pig 1: launched at 0:33:20, with 0% slip and 5% drive
        arrives at 1:06:40
      plan: clear from 0:33:20 to 0:50:00

      """
  })
}

test "a launch waits on a climb while the flow is reversed" with scenarios {
  with_tool(() => {
    write_inputs("0,0\n1000,20", [(0, 1), (400, -1), (800, 1), (5000, 1)])
    expect run_command("line.csv flow.csv --plan 0,until=600,every=300,slip=0") == CommandResult {
      stdout: table_with("""
        0,stalls,1400,1000,400,,
        300,stalls,1600,1000,300,,
        600,clear,1600,1000,0,,2
        """),
      stderr: """
        pig 1: launched at 0:10:00, with 0% slip and 5% drive
          arrives at 0:26:40
        plan: clear from 0:10:00 to 0:10:00

        """,
    }
  })
}

// Meeting a fixed pig.

test "a launch that's exactly the gap from a fixed pig is clear" with scenarios {
  with_tool(() => {
    write_inputs(level, steady(10_000))
    ended =
      run_command("line.csv flow.csv --pig 0:16:40,slip=0 --plan 800,slip=0,every=100,until=1299")
    expect ended.exit_code == 0
    expect ended.stdout == table_with("""
      800,clear,2800,2000,0,,0
      900,clear,2900,2000,0,,0
      1000,meets,3000,2000,0,1,0
      1100,clear,3100,2000,0,,0
      1200,clear,3200,2000,0,,0
      """)
    expect ended.stderr == """
      pig 1: launched at 0:16:40, with 0% slip and 5% drive
        arrives at 0:50:00
      pig 2: launched at 0:13:20, with 0% slip and 5% drive
        arrives at 0:46:40
      plan: clear from 0:13:20 to 0:15:00
      plan: clear from 0:18:20 to 0:20:00

      """
  })
}

test "a launch that would catch a slower pig meets it" with scenarios {
  with_tool(() => {
    write_inputs(level, steady(10_000))
    pigs = "--pig 0,slip=50 --pig 1000,slip=0"
    ended = run_command("line.csv flow.csv {pigs} --plan 1000,until=2010,every=252.5,slip=0,gap=10")
    expect ended.exit_code == 0
    expect ended.stdout == table_with("""
      1000,meets,3000,2000,0,1,0
      1252.5,meets,3253,2000,0,1,0
      1505,meets,3505,2000,0,1,0
      1757.5,meets,3758,2000,0,1,0
      2010,clear,4010,2000,0,,0
      """)
    expect ended.stderr == """
      pig 1: launched at 0:00:00, with 50% slip and 5% drive
        arrives at 1:06:40
      pig 2: launched at 0:16:40, with 0% slip and 5% drive
        arrives at 0:50:00
      pig 3: launched at 0:33:30, with 0% slip and 5% drive
        arrives at 1:06:50
      plan: clear from 0:33:30 to 0:33:30

      """
  })
}

test "a fixed pig at a cross is in the way of later launches" with scenarios {
  with_tool(() => {
    write_inputs(level, shut_in)
    ended = run_command("line.csv flow.csv --pig 0,slip=0 --plan 1000,until=3000,every=1000,slip=0")
    expect ended.exit_code == 0
    expect ended.stdout == table_with("""
      1000,no_flow,1000,0,0,,
      2000,meets,4000,2000,0,1,0
      3000,meets,5000,2000,0,1,0
      """)
    expect ended.stderr == """
      pig 1: launched at 0:00:00, with 0% slip and 5% drive
        has no forward flow at 500 m at 0:08:20, and isn't followed further
      plan: no launch is clear

      """
  })
}

// Refusals.

test "a plan that's refused gets no table and no chart" with scenarios {
  with_tool(() => {
    write_inputs(level, steady(10_000))
    expect run_command("line.csv flow.csv {save_chart} --plan 0,until=10000,every=1")
      == refused("--plan 0,until=10000,every=1: that's 10,001 trials, and the most is 10,000")
    good = "--plan 0,until=1000,every=500"
    expect run_command("line.csv flow.csv {save_chart} {good} {each(good, good.replace(" ", "="))}")
      == refused("--plan can only be given once")
    expect run_command("line.csv flow.csv {good} -o flow.csv")
      == refused("flow.csv is an input, and the chart would replace it")
    expect has_no_chart()
  })
}

test "a repeated setting is refused" with scenarios {
  with_tool(() => {
    write_inputs(level, steady(10_000))
    wanted = "--plan 0,until=500,every=500,slip=1,slip=2"
    why = "only until=, every=, slip=, drive= and gap= can follow the time, once each"
    expect run_command("line.csv flow.csv {wanted}") == refused("{wanted}: {why}")
  })
}

test "only a second --plan is refused, and the help doesn't invite one" with scenarios {
  with_tool(() => {
    write_file("./--plan", flow_csv)
    expect run_command(
      "-o a.ppm {save_chart} --plan 0,until=0,every=1 -- line.csv --plan"
    ).exit_code == 0
    expect run_command("--help").stdout.count("can be repeated") == 1
  })
}
