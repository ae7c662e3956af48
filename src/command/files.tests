// Which files are read, and which are refused.
import server/scenarios { CommandResult, read_file, run_command, write_file }
import ../main {
  flow_csv, has_no_chart, level, line_csv, refused, save_chart, saved_chart, steady, table_with,
  with_tool, write_inputs,
}

// A column that the program has no use for. It goes before or after the others.
type OtherColumn { name: Scrap, cell: Scrap, is_first: Bool }
type Scrap = List<u8> where it.size <= 4
type OtherColumns = List<OtherColumn> where it.size <= 4

fn with_others(text: Str, others: [OtherColumn]) -> List<u8> {
  var file = List<u8>()
  for i, line in text.lines() {
    var row = copy line.bytes
    for other in others {
      quoted =
        concat(["\"", (if i == 0 { other.name } else { other.cell }).replace("\"", "\"\""), "\""])
      row = if other.is_first { concat([quoted, ",", row]) } else { concat([row, ",", quoted]) }
    }

    file.extend(concat([row, "\n"]))
  }

  file
}

test "a file that can't be used is named" with scenarios {
  with_tool(() => {
    expect run_command("x flow.csv") == refused("x: no such file or folder")
    write_file("x", "distance_m,elevation_m\n")
    expect run_command("x flow.csv") == refused("x: a line needs at least two points")
    write_file("x", "time_s,distance_m,holdup,velocity_m_s\n")
    expect run_command("line.csv x")
      == refused("x: a grid needs at least two times and two distances")
  })
}

test "a grid with a missing row is refused" with scenarios {
  with_tool(() => {
    write_inputs(level, steady(10_000))
    rows = "time_s,distance_m,holdup,velocity_m_s\n0,0,0.3,1\n0,2000,0.3,1\n10000,0,0.3,1\n"
    write_file("flow.csv", rows)
    expect run_command("line.csv flow.csv {save_chart} --pig 0")
      == refused("flow.csv: there's no row for 2000 m at 10000 s")
    expect has_no_chart() and read_file("flow.csv") == rows
  })
}

test "columns and rows may come in any order, with either line ending" with scenarios {
  with_tool(() => {
    write_file("line.csv", "note,elevation_m,distance_m,note\r\ninlet,0,0,\r\noutlet,0,2000,\r\n")
    write_file(
      "flow.csv",
      """
        velocity_m_s,holdup,pressure_bar,distance_m,time_s
        2,0.3,40,1500,14400
        1,0.3,45,500,7200
        1,0.3,45,500,14400
        2,0.3,40,1500,7200
        """,
    )
    expect run_command("line.csv flow.csv --plan 2h,until=2h30m,every=30m,slip=20%")
      == CommandResult {
        stdout: table_with("7200,clear,9075,2000,0,,0\n9000,clear,10875,2000,0,,0"),
        stderr: """
          pig 1: launched at 2:00:00, with 20% slip and 5% drive
            arrives at 2:31:15
          plan: clear from 2:00:00 to 2:30:00

          """,
      }
  })
}

test "a file in UTF-16 is refused as such" with scenarios {
  with_tool(() => {
    is_big_endian = each(false, true)
    var file = List<u8>()
    for unit in [u16(0xfeff)] + line_csv.bytes.map(byte => u16(byte)) {
      if is_big_endian { file.put_be16(unit) } else { file.put_le16(unit) }
    }

    write_file("x", file)
    expect run_command("x flow.csv {save_chart}") == refused("x: it isn't UTF-8 text")
  })
}

test "holdup that's out of range gets a warning" with scenarios {
  with_tool(() => {
    write_file("x", flow_csv.replace("3600,1000,1,", "3600,1000,{each("85", "-0.01")},"))
    expect run_command("line.csv x {save_chart}")
      == CommandResult { stderr: "holdup: warning: holdup is outside 0 to 1 in 1 of 6 rows\n" }
  })
}

test "other columns are ignored, even with a repeated name or a Windows degree sign"
    with scenarios {
  with_tool(() => {
    notes = each(
      copy ",note,note".bytes,
      concat([",T (", [0xb0], "C),note"]),
      concat([",", [0x80, 0], ",note"]),
    )
    write_file("x", concat(["distance_m,elevation_m", notes, "\n0,0,4,\n2000,0,4,\n"]))
    expect run_command("x flow.csv {save_chart}") == CommandResult {}
  })
}

test "no other column changes the chart or the report" (others: OtherColumns) with scenarios {
  with_tool(() => {
    command = "line.csv flow.csv {save_chart} --pig 0"
    (plain, plain_chart) = (run_command(command), saved_chart())
    write_file("line.csv", with_others(line_csv, others))
    write_file("flow.csv", with_others(flow_csv, others))
    expect run_command(command) == plain and plain.exit_code == 0
    expect saved_chart() == plain_chart
  })
}

test "a column that's used has to be beyond doubt" with scenarios {
  with_tool(() => {
    write_file("x", "distance_m,elevation_m,{each("", " ")}elevation_m\n0,0,0\n2000,0,9\n")
    expect run_command("x flow.csv {save_chart}") == refused("x: two columns are named elevation_m")
    write_file("x", concat(["distance_m,elevation_m\n0,0\n2000,1", [0xa0], "000\n"]))
    expect run_command("x flow.csv {save_chart}").exit_code == 2
  })
}
