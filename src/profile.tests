const header = "distance_m,elevation_m\n"

fn refusal(text: Str) -> Text {
  _ = parse(text) catch e { return e.message }
  "accepted"
}

test "a profile is read to the nearest millimetre, by its columns' names" {
  line = parse("note, elevation_m, distance_m\r\ninlet, -80.0004, 100\r\n, 2.3, 1.5e3\r\n")
  expect line.stations == [
    Station { distance: 100_000, elevation: -80_000 },
    Station { distance: 1_500_000, elevation: 2300 },
  ]
}

test "a station belongs to the segment that starts there" {
  line = parse("{header}0,0\n10,1\n30,0\n")
  expect [0, 9_999, 10_000, 29_999].map(mm => line.segment_at(mm)) == [0, 0, 1, 1]
}

test "what isn't a line is refused" {
  expect refusal("{header}0,0\n") == "a line needs at least two points"
  expect refusal("{header}0,0\n5,0\n4,0\n") == "distances must increase, but 4 m comes after 5 m"
  expect refusal("{header}0,0\n0.0001,1\n") == "distances must increase, but 0 m comes after 0 m"
  expect refusal("{header}-1,0\n5,0\n") == "distance_m: must be from 0 to 100,000,000, on line 2"
  expect refusal("{header}0,0\n5,{each("nan", "inf", "1e9", "high", "")}\n")
    .starts_with("elevation_m: ")
}
