const header = "distance_m,elevation_m\n"

fn refusal(text: Str) -> Text {
  _ = parse(text) catch e { return e.message }
  "accepted"
}

test "a profile is read to the nearest millimetre, by its columns' names" {
  line = parse("note, elevation_m, distance_m\r\ninlet, -80.0004, 100\r\n, 2.3, 1.5e3\r\n")
  expect line.stations == [
    Station { distance: 100_000, elevation: -80_000 },
    Station { distance: 1_500_000, elevation: 2300 },
  ]
}

test "a station belongs to the segment that starts there" {
  line = parse("{header}0,0\n10,1\n30,0\n")
  expect [0, 9_999, 10_000, 29_999].map(mm => line.segment_at(mm)) == [0, 0, 1, 1]
}

test "each segment has a slope, however short" {
  expect parse("{header}0,0\n0.001,1\n30,0\n40,0\n").slopes == [
    Slope { rise: 1000, run: 1, climbs: true },
    Slope { rise: -1000, run: 29_999, climbs: false },
    Slope { rise: 0, run: 10_000, climbs: false },
  ]
}

test "what isn't a line is refused" {
  expect refusal("{header}0,0\n") == "a line needs at least two points"
  expect refusal("{header}0,0\n5,0\n4,0\n") == "distances must increase, but 4 m comes after 5 m"
  expect refusal("{header}0,0\n0.0001,1\n") == "distances must increase, but 0 m comes after 0 m"
  expect refusal("{header}-1,0\n5,0\n") == "distance_m: must be from 0 to 100,000,000, on line 2"
  expect refusal("{header}0,0\n5,{each("nan", "inf", "1e9", "high", "")}\n")
    .starts_with("elevation_m: ")
}

test "points that are out of order are refused as such, wherever a segment is too short" {
  expect refusal("{header}0,0\n5,90\n4,0\n") == "distances must increase, but 4 m comes after 5 m"
}

test "the largest change of elevation is refused, and named exactly" {
  expect refusal("{header}0,1e8\n1e8,-1e8\n")
    .starts_with("the elevation changes by 200000000 m between 0 m and 100000000 m,")
}

type Millimetres = Int where 0 <= it <= 5_000_000

test "a vertical riser is accepted, when its figures are rounded to a metre or less" (
  distance: Millimetres,
  elevation: Millimetres,
  extra: Millimetres,
  is_falling: Bool,
) {
  (places, length) = (each(0..=3), 2000 + extra)
  (foot, top) = (elevation, elevation + length)
  (first, second) = if is_falling { (top, foot) } else { (foot, top) }
  figures =
    [distance, first, distance + length, second].map(mm => (F64(mm) / 1000).to_fixed(places))
  expect refusal("{header}{figures[0]},{figures[1]}\n{figures[2]},{figures[3]}\n") == "accepted"
}
