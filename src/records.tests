import ./profile
import ./simulation

test "a long note is read, even if its column's name is repeated" {
  (names, note) = (each("note,note", "note,other", ","), "x".repeat(2_000_000))
  line = profile.parse("distance_m,elevation_m,{names}\n0,0,{note},\n9,1,,\n")
  expect line.stations == profile.parse("distance_m,elevation_m\n0,0\n9,1\n").stations

  rows = "0,0,0,1,,\n0,9,0,1,,{note}\n5,0,0,1,,\n5,9,1,1,,\n"
  grid = simulation.parse("time_s,distance_m,holdup,velocity_m_s,{names}\n{rows}", line)
  expect grid.samples.map(sample => sample.holdup) == [0, 0, 0, 1]
}
