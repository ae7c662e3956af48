import ./profile
import ./simulation

test "a long note is read, even if its column's name is repeated" {
  (names, note) = (each("note,note", "note,other", ","), "x".repeat(2_000_000))
  line = profile.parse("distance_m,elevation_m,{names}\n0,0,{note},\n9,1,,\n")
  expect line.stations == profile.parse("distance_m,elevation_m\n0,0\n9,1\n").stations

  rows = "0,0,0,1,,\n0,9,0,1,,{note}\n5,0,0,1,,\n5,9,1,1,,\n"
  grid = simulation.parse("time_s,distance_m,holdup,velocity_m_s,{names}\n{rows}", line)
  expect grid.samples.map(sample => sample.holdup) == [0, 0, 0, 1]
}

data Row { a: Int, b: Int }
Row is csv.Csv

// The rows of a file, or why it's refused.
fn outcome_of(text: Str) -> Text {
  "{decode<Row>(text) catch e { return "refused: {e.message}" }}"
}

table Piece | text: Str {
  whole_row | "1,2,x,y\n"
  numbers   | "3,4,"
  comma     | ","
  letter    | "x"
  space     | " "
  quote     | "\""
  line_feed | "\n"
  carriage  | "\r"
  long_note | "x"
}

type Pieces = List<Piece> where it.size <= 12

test "repeating an unused name changes neither what's read nor what's refused" (pieces: Pieces) {
  var rows = ""
  for piece in pieces {
    rows += piece.text.repeat(if piece == :long_note { 1_100_000 } else { 1 })
  }

  (repeated, distinct) = (outcome_of("a,b,note,note\n{rows}"), outcome_of("a,b,note,other\n{rows}"))

  // A row with a quote and several faults may be refused for any of them.
  if rows.has('"') and distinct.starts_with("refused: ") {
    expect repeated.starts_with("refused: ")
  } else {
    expect repeated == distinct
  }
}

test "a quote that's never closed is refused, however much follows it" {
  (names, rest) = (each("note,note", "note,other"), "3,4,x,y\n".repeat(each(0, 300_000)))
  expect outcome_of("a,b,{names}\n1,2,x,\"y\n{rest}") == "refused: a quote isn't closed, on line 2"
}
