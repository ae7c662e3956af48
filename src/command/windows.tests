// A plan's windows, and the launch that's chosen from them.
import server/scenarios { CommandResult, run_command }
import ../main { level, save_chart, saved_chart, steady, table_with, with_tool, write_inputs }

// Plans on a level line in a steady 1 m/s, where each trial takes 2000 s.
fn plan_among(launches: [Str], wanted: Str) -> CommandResult {
  write_inputs(level, steady(10_000))
  pigs = launches.map(launch => "--pig {launch},slip=0").join(" ")
  run_command("line.csv flow.csv {pigs} --plan {wanted},every=500,slip=0")
}

fn clear_rows(launches: [Int]) -> Text {
  launches.map(launch => "{launch},clear,{launch + 2000},2000,0,,0").join("\n")
}

test "the chart has the chosen pig and the window, and no other trial" with scenarios {
  with_tool(() => {
    expect run_command("line.csv flow.csv {save_chart} --pig 20m,slip=0").exit_code == 0
    named = saved_chart()
    expect run_command("line.csv flow.csv {save_chart} --plan 0,until=30m,every=10m,slip=0").stderr
      .ends_with("plan: clear from 0:20:00 to 0:30:00\n")
    planned = saved_chart()

    // From the plot's first row down, they only differ by a bar of 34 rows of 5 pixels.
    start = "P6\n640 400\n255\n".size + 141 * 640 * 3
    changed = List
      .filled_by((400 - 141) * 640, pixel => pixel)
      .filter(pixel => named[start + pixel * 3..][..3] != planned[start + pixel * 3..][..3])
    expect changed.size == 34 * 5
    expect changed[0] == 66 * 640 + 79 and changed.last() == 99 * 640 + 83
  })
}

test "a fixed pig's launch splits a window, and its bar" with scenarios {
  with_tool(() => {
    write_inputs(level, steady(10_000))
    trials = "--plan 0,until=3000,every=500,slip=0"
    ended = run_command("line.csv flow.csv --pig 1250,slip=0 {trials} {save_chart}")
    expect ended.exit_code == 0
    expect ended.stdout == table_with(clear_rows([0, 500, 1000, 1500, 2000, 2500, 3000]))
    expect ended.stderr.ends_with("""
      pig 2: launched at 0:33:20, with 0% slip and 5% drive
        arrives at 1:06:40
      plan: clear from 0:00:00 to 0:16:40
      plan: clear from 0:25:00 to 0:50:00

      """)

    // The bars are in column 81, and the plot's 199 rows, from row 141, are 10,000 s.
    pixels = saved_chart().split_off("P6\n640 400\n255\n".size)
    expect [0, 1000, 1250, 1500, 3000].map(seconds => {
      pixels[((141 + seconds * 199 / 10_000) * 640 + 81) * 3..].starts_with([0x12, 0xa1, 0x50])
    }) == [true, true, false, true, true]
  })
}

test "of two equal halves of a split window, the earlier gives the launch" with scenarios {
  with_tool(() => {
    ended = plan_among(["750"], "0,until=1500")
    expect ended.exit_code == 0 and ended.stdout == table_with(clear_rows([0, 500, 1000, 1500]))
    expect ended.stderr.ends_with("""
      pig 2: launched at 0:00:00, with 0% slip and 5% drive
        arrives at 0:33:20
      plan: clear from 0:00:00 to 0:08:20
      plan: clear from 0:16:40 to 0:25:00

      """)
  })
}

test "fixed pigs split windows in any order, and two in one step split it once" with scenarios {
  with_tool(() => {
    ended = plan_among(["1750", "200", "300"], "0,until=2000")
    expect ended.exit_code == 0
    expect ended.stdout == table_with(clear_rows([0, 500, 1000, 1500, 2000]))
    expect ended.stderr.ends_with("""
      pig 4: launched at 0:16:40, with 0% slip and 5% drive
        arrives at 0:50:00
      plan: clear from 0:00:00 to 0:00:00
      plan: clear from 0:08:20 to 0:25:00
      plan: clear from 0:33:20 to 0:33:20

      """)
  })
}

test "a fixed pig before the first trial or after the last splits nothing" with scenarios {
  with_tool(() => {
    ended = plan_among(["250", "2200"], "500,until=2400")
    expect ended.exit_code == 0 and ended.stdout == table_with(clear_rows([500, 1000, 1500, 2000]))
    expect ended.stderr.ends_with("""
      pig 3: launched at 0:16:40, with 0% slip and 5% drive
        arrives at 0:50:00
      plan: clear from 0:08:20 to 0:33:20

      """)
  })
}

test "a fixed pig just after a trial splits a window, and one at a trial is met" with scenarios {
  with_tool(() => {
    ended = plan_among(["1001.5", "2500"], "0,until=3500,gap=1")
    (earlier, later) = (clear_rows([0, 500, 1000, 1500, 2000]), clear_rows([3000, 3500]))
    expect ended.exit_code == 0
    expect ended.stdout == table_with("{earlier}\n2500,meets,4500,2000,0,2,0\n{later}")
    expect ended.stderr.ends_with("""
      pig 3: launched at 0:08:20, with 0% slip and 5% drive
        arrives at 0:41:40
      plan: clear from 0:00:00 to 0:16:40
      plan: clear from 0:25:00 to 0:33:20
      plan: clear from 0:50:00 to 0:58:20

      """)
  })
}
