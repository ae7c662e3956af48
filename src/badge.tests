import ./canvas { Rect }

// A pig that goes straight down the plot at x, and wants its number there.
fn upright(x: Int) -> Badge {
  Badge { wanted: Spot { x, y: 11 }, stretch: 0, path: [vec2(F32(x), 0), vec2(F32(x), 22)] }
}

// Where each number goes, across a plot that's as tall as a number.
fn columns(width: Int, badges: [Badge]) -> List<Int?> {
  place_all(badges, Room(Rect { left: 0, top: 0, width, height: 23 })).map(spot => spot?.x)
}

test "a number is where it's wanted, or else moves well away from another's path" {
  expect columns(200, [upright(80), upright(103)]) == [80, 103]
  expect columns(200, [upright(80), upright(95)]) == [70, 105]
}

test "numbers on one path go beside it, then on it, then further off, then nowhere" {
  expect columns(64, List.filled(3, upright(32))) == [16, 48, none]
  expect columns(40, [upright(20), upright(20)]) == [20, none]
  expect columns(90, List.filled(4, upright(11))) == [27, 50, 73, none]
}

test "a number that's further off keeps away from other paths too" {
  crowd = List.filled(3, upright(11))
  expect columns(200, crowd + [upright(100)]) == [27, 50, 73, 100]
  expect columns(200, crowd + [Badge { ..upright(60), wanted: Spot { x: 88, y: 11 } }])
    == [27, 111, 134, 88]
}

test "a pig with a short path has the first choice" {
  long = Badge { wanted: Spot { x: 40, y: 11 }, stretch: 0, path: [vec2(40, 11), vec2(150, 11)] }
  dot = Badge { wanted: Spot { x: 18, y: 11 }, stretch: 0, path: [vec2(0, 11)] }
  expect columns(200, [long, dot]) == [41, 18]
}
