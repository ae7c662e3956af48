import shading { Rgb }
import ./pig { Pig }
import ./scenes { Extra, Fleet, Flow, find_number, is_color, packed }
import ./simulation { Sample }
import ./symbols
import ./track { Stall }

// A kilometre of level pipe and one that climbs at 10%, for an hour. The holdup is a half. The flow
// is 1 m/s for the first half hour, and `later_flow` after that.
fn chart_of(later_flow: Int, pigs: [Pig], width: Width = 640, height: Height = 400) -> Canvas {
  line = profile.parse("distance_m,elevation_m\n0,0\n1000,0\n2000,100\n")
  rows = "0,0,0.5,1\n0,2000,0.5,1\n3600,0,0.5,{later_flow}\n3600,2000,0.5,{later_flow}"
  grid = simulation.parse("time_s,distance_m,holdup,velocity_m_s\n{rows}", line)
  draw(line, grid, pigs.map(pig => track.follow(pig, line, grid)), width, height)
}

const small = Layout(640, 400, Span { low: 0, high: 2000 }, Span { low: 0, high: 3600 })

fn shown(picture: Canvas, metres: Int, seconds: Int) -> u32 {
  packed(picture.at(small.across.pixel_of(metres), small.down.pixel_of(seconds)))
}

test "a pig's path and its stall are drawn over the holdup" {
  picture = chart_of(2, [Pig { launch: 0, slip: 0 }])
  expect shown(picture, 250, 250) == packed(symbols.moving.color)
  expect shown(picture, 1000, 1400) == packed(symbols.stalled.color)
  expect shown(picture, 1500, 2050) == packed(symbols.moving.color)
  expect shown(picture, 500, 2050) == packed(heat_map.color_of(0.5))
}

test "a cross marks where a pig loses its flow" {
  picture = chart_of(0, [Pig { launch: 1_300_000_000, slip: 0 }])
  expect shown(picture, 500, 1800) == packed(shading.white)
  expect shown(picture, 500, 2500) == packed(heat_map.color_of(0.5))
}

test "a pig that's launched as the simulation ends is a dot, with no cross" {
  picture = chart_of(2, [Pig { launch: 3_600_000_000 }])
  expect shown(picture, 0, 3600) == packed(symbols.moving.color)
}

type Launch = Int where 0 <= it <= 3_600_000_000

test "any pig can be drawn, in a picture of any shape" (
  launch: Launch,
  slip: pig.Slip,
  drive: pig.Drive,
  later_flow: Flow,
  wider: Extra,
  taller: Extra,
) {
  picture = chart_of(later_flow, [Pig { launch, slip, drive }], 640 + wider, 400 + taller)
  expect picture.width == 640 + wider and picture.height == 400 + taller
}

test "no frame, label or legend hides any holdup" {
  (width, height) = each((640, 400), (901, 400), (640, 703))
  picture = chart_of(2, [], width, height)
  plot = Layout(width, height, small.across.span, small.down.span).plot()
  half = heat_map.color_of(0.5)
  var hidden = 0
  for y in plot.top..plot.bottom() {
    for x in plot.left..plot.right() {
      if picture.at(x, y) != half { hidden += 1 }
    }
  }

  expect hidden == 0
}

// Follows pigs over two climbs, in a flow that changes every ten minutes.
fn over_two_climbs(flows: [Flow; 7], pigs: [Pig]) -> (Canvas, List<Track>) {
  line = profile.parse("distance_m,elevation_m\n0,0\n300,0\n900,60\n1200,60\n2000,300\n")
  var samples = List<Sample>()
  for row, flow in flows {
    for distance in [0, 2_000_000] {
      samples.push(Sample { time: row * 600_000_000, distance, holdup: 0.5, velocity: flow * 1000 })
    }
  }

  grid = Grid.new(samples)
  tracks = pigs.map(pig => track.follow(pig, line, grid))
  (draw(line, grid, tracks, 640, 400), tracks)
}

// Whether a pixel's middle is within `reach` pixels of a stall, both across and down.
fn is_near(stall: Stall, x: Int, y: Int, reach: F64) -> Bool {
  across = 90 + F64(stall.from.position) * 440 / 2e6
  (top, bottom) = (141 + F64(stall.from.time) * 199 / 3.6e9, 141 + F64(stall.to.time) * 199 / 3.6e9)
  (F64(x) + 0.5 - across).abs() <= reach and top - reach <= F64(y) + 0.5 <= bottom + reach
}

test "the plot is only red where a pig stalls" (flows: [Flow; 7], second_launch: Launch) {
  (picture, tracks) =
    over_two_climbs(flows, [Pig { launch: 0 }, Pig { launch: second_launch, slip: 4000 }])
  stalls = tracks.flat_map(followed => followed.stalls())
  (plot, red) = (small.plot(), symbols.stalled.color)
  var strays = 0
  for y in plot.top..plot.bottom() {
    for x in plot.left..plot.right() {
      is_red = is_color(picture.at(x, y), red)
      if is_red and not stalls.any(stall => is_near(stall, x, y, 3)) { strays += 1 }
    }
  }

  expect strays == 0
}

test "a pig that stalls with every surge of the flow is drawn in red" {
  line = profile.parse("distance_m,elevation_m\n0,0\n1000,0\n2000,100\n")
  var rows = "time_s,distance_m,holdup,velocity_m_s\n"
  for i in 0..=720 {
    rows += "{i * 5},0,0.5,{1 + i % 2}\n{i * 5},2000,0.5,{1 + i % 2}\n"
  }

  grid = simulation.parse(rows, line)
  followed = track.follow(Pig { launch: 0 }, line, grid)
  (picture, stalls) = (draw(line, grid, [followed], 640, 400), followed.stalls())
  expect stalls.size > 100
  expect stalls.count(stall => not is_color(under(picture, stall.from), symbols.stalled.color)) == 0
}

test "paths that run close together keep their color" {
  pigs = List.filled_by(4, i => Pig { launch: i * 36_000_000, slip: 0, drive: 1000 })
  picture = chart_of(1, pigs)
  expect shown(picture, 100, 100 + each(0, 36, 72, 108)) == packed(symbols.moving.color)
}

// The pixel of a small chart that this point of a track is in.
fn pixel_of(point: track.Point) -> (Int, Int) {
  (
    90 + min(point.position * 440 / 2_000_000, 439),
    141 + min(point.time * 199 / 3_600_000_000, 198),
  )
}

fn under(picture: Canvas, point: track.Point) -> Rgb {
  (x, y) = pixel_of(point)
  picture.at(x, y)
}

fn ends_and_middle(from: track.Point, to: track.Point) -> [track.Point; 3] {
  middle = track.Point {
    time: (from.time + to.time) / 2,
    position: (from.position + to.position) / 2,
  }

  [from, middle, to]
}

// A cross may cover a stall, and anything may cover a path. But no mark hides one of its own kind.
test "every cross, stall and path has its color" (flows: [Flow; 7], fleet: Fleet) {
  (picture, tracks) = over_two_climbs(flows, fleet.map(entrant => entrant.pig()))
  crosses = tracks
    .filter(followed => followed.ending == :no_flow)
    .map(followed => Stall { from: followed.end, to: followed.end })
  for cross in crosses { expect is_color(under(picture, cross.from), shading.white) }

  stalls = tracks.flat_map(followed => followed.stalls())
  for stall in stalls {
    for point in ends_and_middle(stall.from, stall.to) {
      (x, y) = pixel_of(point)
      if crosses.any(cross => is_near(cross, x, y, 10)) { continue }
      expect is_color(picture.at(x, y), symbols.stalled.color)
    }
  }

  numbers = List.filled_by(fleet.size, i => find_number(picture, i + 1) else panic("it's hidden"))
  for leg in tracks.flat_map(followed => followed.legs) {
    for point in ends_and_middle(leg.from, leg.to) {
      (x, y) = pixel_of(point)
      if crosses.any(cross => is_near(cross, x, y, 10))
          or stalls.any(stall => is_near(stall, x, y, 5))
          or numbers.any(number => (number.0 - x).abs() <= 15 and (number.1 - y).abs() <= 11) {
        continue
      }

      expect is_color(picture.at(x, y), symbols.moving.color)
    }
  }
}
