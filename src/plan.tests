import ./fixtures { Flows, profile_csv, simulation_csv }
import ./option_values
import ./report

const level = "0,0\n2000,0"
const climb = "0,0\n1000,0\n1100,10\n2000,10"

// The table's rows.
fn rows_of(wanted: Str, pigs: [Str], points: Str, flows: Flows) -> List<Text> {
  line = profile.parse(profile_csv(points))
  grid = simulation.parse(simulation_csv(flows, ["0", "2000"], holdup: 0), line)
  fixed = pigs.map(pig => track.follow(option_values.parse_pig(pig, grid.times), line, grid))
  csv = report.table_of(option_values.parse_plan(wanted, grid.times).run(fixed, line, grid).trials)
  csv.lines()[1..].map(row => "{row}")
}

const once = "0,until=0,every=1,slip=0"

test "meeting comes before any other result, and names the lowest pig that's met" {
  // The first fixed pig is far ahead, and the others are stalled at the foot of the climb.
  pigs = ["0,drive=10", "500", "400"]
  expect rows_of("1000,until=1000,every=1,slip=0", pigs, climb, [(0, 1), (9000, 1)])
    == ["1000,meets,9000,1000,7000,2,10"]
}

test "a trial that ends at a cross is run into there" {
  flows: Flows = [(0, 1), (1000, 0), (2000, 1), (5000, 1)]
  expect rows_of(once, ["2000"], level, flows) == ["0,meets,500,500,0,1,"]
}

test "a cross comes before a stall on the way to it" {
  expect rows_of(once, [], climb, [(0, 1), (3000, 2), (3100, 2), (3101, 0)])
    == ["0,stalls,2000,2000,500,,10"]
  expect rows_of(once, [], climb, [(0, 1), (1500, 1), (1502, 2), (1900, 0)])
    == ["0,no_flow,1701,1400,501,,"]
}

test "stalls are added up before they're rounded, and a half rounds up" {
  // The pig stalls from 1000 s to 1000.5 s, and from 1001.5 s to 1002.5 s.
  flows: Flows = [(0, 1), (1000, 1), (1001, 2), (1002, 1), (1003, 2), (9000, 2)]
  expect rows_of(once, [], climb, flows) == ["0,stalls,1502,2000,2,,10"]
  expect rows_of("0.25,until=0.25,every=1,slip=0", [], climb, flows)
    == ["0.25,stalls,1502,2000,1,,10"]
}

test "a launch and an end are exact, and the end is as the profile measures it" {
  expect rows_of("98.765,until=98.765002,every=0.000002,slip=0", [], "500,0\n2000,0", [
    (0, 1),
    (100, 1),
  ]) == ["98.765,unfinished,100,501.235,0,,", "98.765002,unfinished,100,501.234,0,,"]
}
