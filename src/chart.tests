import shading { Rgb, Vec2, vec2 }
import ./lettering
import ./pig { Pig }
import ./scenes { Extra, Flow, packed }
import ./simulation { Sample }
import ./symbols
import ./track { Stall }

// A kilometre of level pipe and one that climbs at 10%, for an hour. The holdup is a half. The flow
// is 1 m/s for the first half hour, and `later_flow` after that.
fn chart_of(later_flow: Int, pigs: [Pig], width: Width = 640, height: Height = 400) -> Canvas {
  line = profile.parse("distance_m,elevation_m\n0,0\n1000,0\n2000,100\n")
  rows = "0,0,0.5,1\n0,2000,0.5,1\n3600,0,0.5,{later_flow}\n3600,2000,0.5,{later_flow}"
  grid = simulation.parse("time_s,distance_m,holdup,velocity_m_s\n{rows}", line)
  draw(line, grid, pigs.map(pig => track.follow(pig, line, grid)), width, height)
}

const small = Layout(640, 400, Span { low: 0, high: 2000 }, Span { low: 0, high: 3600 })

fn shown(picture: Canvas, metres: Int, seconds: Int) -> u32 {
  packed(picture.at(small.across.pixel_of(metres), small.down.pixel_of(seconds)))
}

test "a pig's path and its stall are drawn over the holdup" {
  picture = chart_of(2, [Pig { launch: 0, slip: 0 }])
  expect shown(picture, 250, 250) == packed(symbols.moving.color)
  expect shown(picture, 1000, 1400) == packed(symbols.stalled.color)
  expect shown(picture, 1500, 2050) == packed(symbols.moving.color)
  expect shown(picture, 500, 2050) == packed(heat_map.color_of(0.5))
}

test "a cross marks where a pig loses its flow" {
  picture = chart_of(0, [Pig { launch: 1_300_000_000, slip: 0 }])
  expect shown(picture, 500, 1800) == packed(shading.white)
  expect shown(picture, 500, 2500) == packed(heat_map.color_of(0.5))
}

test "a pig that's launched as the simulation ends is a dot, with no cross" {
  picture = chart_of(2, [Pig { launch: 3_600_000_000 }])
  expect shown(picture, 0, 3600) == packed(symbols.moving.color)
}

test "a pig's number is in the middle of its longest run" {
  picture = chart_of(2, [Pig { launch: 0, slip: 0 }])
  (x, y) = (small.across.pixel_of(500), small.down.pixel_of(500))
  expect packed(picture.at(x, y - 8)) == packed(symbols.moving.color)
  expect packed(picture.at(x, y)) == packed(shading.srgb(0x20140a))
}

type Launch = Int where 0 <= it <= 3_600_000_000

test "any pig can be drawn, in a picture of any shape" (
  launch: Launch,
  slip: pig.Slip,
  drive: pig.Drive,
  later_flow: Flow,
  wider: Extra,
  taller: Extra,
) {
  picture = chart_of(later_flow, [Pig { launch, slip, drive }], 640 + wider, 400 + taller)
  expect picture.width == 640 + wider and picture.height == 400 + taller
}

test "no frame, label or legend hides any holdup" {
  (width, height) = each((640, 400), (901, 400), (640, 703))
  picture = chart_of(2, [], width, height)
  plot = Layout(width, height, small.across.span, small.down.span).plot()
  half = heat_map.color_of(0.5)
  var hidden = 0
  for y in plot.top..plot.bottom() {
    for x in plot.left..plot.right() {
      if picture.at(x, y) != half { hidden += 1 }
    }
  }

  expect hidden == 0
}

// Follows pigs over two climbs, in a flow that changes every ten minutes.
fn over_two_climbs(flows: [Flow; 7], pigs: [Pig]) -> (Canvas, List<Track>) {
  line = profile.parse("distance_m,elevation_m\n0,0\n300,0\n900,60\n1200,60\n2000,300\n")
  var samples = List<Sample>()
  for row, flow in flows {
    for distance in [0, 2_000_000] {
      samples.push(Sample { time: row * 600_000_000, distance, holdup: 0.5, velocity: flow * 1000 })
    }
  }

  grid = Grid.new(samples)
  tracks = pigs.map(pig => track.follow(pig, line, grid))
  (draw(line, grid, tracks, 640, 400), tracks)
}

// Whether a pixel's middle is within `reach` pixels of a stall, both across and down.
fn is_near(stall: Stall, x: Int, y: Int, reach: F64) -> Bool {
  across = 90 + F64(stall.from.position) * 440 / 2e6
  (top, bottom) = (141 + F64(stall.from.time) * 199 / 3.6e9, 141 + F64(stall.to.time) * 199 / 3.6e9)
  (F64(x) + 0.5 - across).abs() <= reach and top - reach <= F64(y) + 0.5 <= bottom + reach
}

test "the plot is only red where a pig stalls" (flows: [Flow; 7], second_launch: Launch) {
  (picture, tracks) =
    over_two_climbs(flows, [Pig { launch: 0 }, Pig { launch: second_launch, slip: 4000 }])
  stalls = tracks.flat_map(followed => followed.stalls())
  (plot, red) = (small.plot(), symbols.stalled.color)
  var strays = 0
  for y in plot.top..plot.bottom() {
    for x in plot.left..plot.right() {
      is_red = is_color(picture.at(x, y), red)
      if is_red and not stalls.any(stall => is_near(stall, x, y, 3)) { strays += 1 }
    }
  }

  expect strays == 0
}

// Whether the picture has this text at this point. It compares the pixels that the pen fully
// covers.
fn has_text(
  picture: Canvas,
  text: Str,
  x: Int,
  y: Int,
  anchor: lettering.Anchor,
  ink: u32 = 0x1c2430,
) -> Bool {
  var alone = Canvas(picture.width, picture.height, shading.white)
  color = shading.srgb(ink)
  lettering.write(edit alone, text, x, y, anchor, color)
  var inked = 0
  for row in y - 8..y + 10 {
    for column in 0..picture.width {
      if packed(alone.at(column, row)) != packed(color) { continue }
      if packed(picture.at(column, row)) != packed(color) { return false }
      inked += 1
    }
  }

  inked > 0
}

// From 10 km to 18 km, and from 2 h to 8 h, in a flow of 1 m/s. Only its second quarter is steep.
fn long_chart(pigs: [Pig]) -> Canvas {
  line = profile.parse("distance_m,elevation_m\n10000,-40\n12000,-40\n14000,160\n18000,160\n")
  rows = "7200,10000,0,1\n7200,18000,0,1\n28800,10000,0,1\n28800,18000,0,1"
  grid = simulation.parse("time_s,distance_m,holdup,velocity_m_s\n{rows}", line)
  draw(line, grid, pigs.map(pig => track.follow(pig, line, grid)), 640, 400)
}

test "every pig has a path, and the number that it has in the report" {
  hour = 3_600_000_000
  picture = long_chart([
    Pig { launch: 2 * hour, slip: 0, drive: 1000 },
    Pig { launch: 5 * hour, slip: 0, drive: 1000 },
  ])

  // Each takes 8000 s, or 73.7 rows. Their numbers are a third and two thirds of the way along.
  expect packed(picture.at(90 + 396, 141 + 66)) == packed(symbols.moving.color)
  expect packed(picture.at(90 + 396, 240 + 66)) == packed(symbols.moving.color)
  expect has_text(picture, "1", 242, 166, :middle, 0x20140a)
  expect has_text(picture, "2", 377, 288, :middle, 0x20140a)
}

// The middle of this number in a small chart, or none if it isn't there or anything is over it.
fn find_number(picture: Canvas, number: Int) -> (Int, Int)? {
  var alone = Canvas(41, 13, symbols.moving.color)
  lettering.write(edit alone, "{number}", 20, 6, :middle, shading.srgb(0x20140a))

  // This takes in the edge of any digit that would come before or after it.
  reach = lettering.width_of("{number}") / 2 + 3
  for y in 6..picture.height - 6 {
    for x in reach..picture.width - reach {
      if has_copy(picture, x, y, alone, reach) { return (x, y) }
    }
  }

  none
}

fn has_copy(picture: Canvas, x: Int, y: Int, alone: Canvas, reach: Int) -> Bool {
  for down in -5..=5 {
    for across in -reach..=reach {
      if not is_color(picture.at(x + across, y + down), alone.at(20 + across, 6 + down)) {
        return false
      }
    }
  }

  true
}

fn is_color(pixel: Rgb, color: Rgb) -> Bool {
  off = pixel - color
  off.r.abs() + off.g.abs() + off.b.abs() < 0.001
}

test "a pig's number isn't hidden by another pig's stall" {
  // The second passes the foot of the climb, halfway along, while the first is stalled there.
  pigs = [
    Pig { launch: 0 },
    Pig { launch: 600_000_000, drive: 1000 },
    Pig { launch: 1_200_000_000 },
  ]
  picture = chart_of(1, pigs)
  expect [1, 2, 3].filter(number => find_number(picture, number) is none) == []
}

test "pigs that never leave the inlet each have a number" {
  picture = chart_of(0, List.filled(3, Pig { launch: 2_000_000_000 }))
  expect [1, 2, 3].filter(number => find_number(picture, number) is none) == []
}

// These are drawn from few values, so that pigs often share a path or a stall.
type Entrant { minute: Minute, is_slow: Bool, is_strong: Bool }
type Minute = Int where 0 <= it <= 60
type Fleet = List<Entrant> where 1 <= it.size <= 12

fn Entrant.pig(self) -> Pig {
  Pig {
    launch: @minute * 60_000_000,
    slip: if @is_slow { 4000 } else { 500 },
    drive: if @is_strong { 4000 } else { 500 },
  }
}

test "every pig's number can be read" (flows: [Flow; 7], fleet: Fleet) {
  (picture, _) = over_two_climbs(flows, fleet.map(entrant => entrant.pig()))
  for number in 1..=fleet.size { expect find_number(picture, number) is not none }
}

// A chart, with what's needed to measure it.
type Scene { picture: Canvas, page: Layout, tracks: List<Track> }

// The flow is the same all along the line. It takes each of `flows` in turn, for `seconds` each.
fn scene_of(
  points: Str,
  flows: [F64],
  seconds: Int,
  until: Int,
  pigs: [Pig],
  width: Width = 1200,
  height: Height = 800,
) -> Scene {
  line = profile.parse("distance_m,elevation_m\n{points}")
  var rows = "time_s,distance_m,holdup,velocity_m_s\n"
  for i in 0..=until / seconds {
    for metres in [0, line.end() / 1000] {
      rows += "{i * seconds},{metres},0.3,{flows[i % flows.size]}\n"
    }
  }

  grid = simulation.parse(rows, line)
  tracks = pigs.map(pig => track.follow(pig, line, grid))
  distances = Span { low: 0, high: line.end() }
  page = Layout(width, height, distances, Span { low: 0, high: grid.times.last() })
  Scene { picture: draw(line, grid, tracks, width, height), page, tracks }
}

fn Scene.place(self, point: track.Point) -> Vec2 {
  vec2(@page.across.position_of(point.position), @page.down.position_of(point.time))
}

// Where a pig goes, as points that are under a pixel apart.
fn Scene.dots(self, index: Int) -> List<Vec2> {
  var dots: List<Vec2> = [@place(@tracks[index].start)]
  for leg in @tracks[index].legs {
    (from, to) = (@place(leg.from), @place(leg.to))
    steps = (to - from).length().to_int_clamped() + 1
    for n in 1..=steps { dots.push(from.mix(to, F32(n) / F32(steps))) }
  }

  dots
}

// Whether a dot is within `reach` of a pixel's middle, or of those up to `stretch` to each side.
fn comes_near(dots: [Vec2], x: Int, y: Int, reach: F32, stretch: Int = 0) -> Bool {
  (across, down) = (F32(x) + 0.5, F32(y) + 0.5)
  dots[
    dots.partition_point(dot => dot.y < down - reach)..dots.partition_point(
      dot => dot.y <= down + reach
    )
  ].any(dot => vec2(max((dot.x - across).abs() - F32(stretch), 0), dot.y - down).length() <= reach)
}

// A number's circle and half of a path's width, with their outlines.
const touching: F32 = 14

test "a pig that stalls often or never leaves has its number by its own path, and no other" {
  (hour, climb) = (3_600_000_000, "0,0\n10000,600")
  (weak, strong) = (Pig { launch: hour }, Pig { launch: 0, drive: 1000 })
  late = Pig { launch: 980_000_000, drive: 3000 }
  scene = match each(1, 2, 3) {
    1 => scene_of(climb, [1.5, 0.8], 200, 14_400, [weak, strong])
    2 => scene_of("0,0\n10,2\n1000,2", [1], 3000, 3000, [Pig { launch: 0 }, late])
    else => scene_of(climb, [1.5, 0.8], 60, 43_200, [weak, strong])
  }

  for own in [0, 1] {
    (x, y) = find_number(scene.picture, own + 1) else panic("it's hidden")
    expect comes_near(scene.dots(own), x, y, 30)
    expect not comes_near(scene.dots(1 - own), x, y, touching)
    expect scene.page.plot().top + 11 <= y < scene.page.plot().bottom() - 11
  }
}

fn stretch_of(number: Int) -> Int { max(lettering.width_of("{number}") - 8, 0) / 2 }

// The spots within 28 pixels of a pig's path where its number would fit in the plot, and be clear
// of every stall, cross and other number. The 2 pixels that are left of the 30 allow for rounding.
fn Scene.room_for(self, own: Int, numbers: [(Int, Int)]) -> List<(Int, Int)> {
  var marks = List<(Vec2, Vec2)>()  // These are opposite corners.
  for i, followed in @tracks {
    for stall in followed.stalls() {
      marks.push((@place(stall.from) - vec2(6, 6), @place(stall.to) + vec2(6, 6)))
    }

    end = @place(followed.end)
    if followed.ending == :no_flow { marks.push((end - vec2(10, 10), end + vec2(10, 10))) }
    (middle, reach) =
      (vec2(F32(numbers[i].0), F32(numbers[i].1)), vec2(F32(12 + stretch_of(i + 1)), 12))
    if i != own { marks.push((middle - reach, middle + reach)) }
  }

  (plot, dots, across) = (@page.plot(), @dots(own), 11 + stretch_of(own + 1))
  var spots = List<(Int, Int)>()
  for y in plot.top..plot.bottom() {
    level = marks.filter(((low, high)) => low.y <= F32(y + 11) and F32(y - 11) <= high.y)
    for x in plot.left + across..plot.right() - across {
      if level.any(((low, high)) => low.x <= F32(x + across) and F32(x - across) <= high.x) {
        continue
      }

      if comes_near(dots, x, y, 28) { spots.push((x, y)) }
    }
  }

  spots
}

// The flow changes every so many minutes, on a line that climbs from its inlet or to its outlet.
type Surges { flows: [Flow; 3], minutes: Interval, is_climb_first: Bool }
type Interval = Int where 1 <= it <= 6

test "a number only touches another's path, or strays from its own, if it has no room" (
  surges: Surges,
  fleet: Fleet,
) {
  scene = scene_of(
    if surges.is_climb_first { "0,0\n1000,100\n2000,100" } else { "0,0\n200,0\n2000,180" },
    [2.0] + surges.flows.map(flow => F64(flow)),
    surges.minutes * 60,
    3600,
    fleet.map(entrant => entrant.pig()),
    640,
    400,
  )

  numbers = List.filled_by(fleet.size, i => find_number(scene.picture, i + 1) else panic("hidden"))
  paths = List.filled_by(fleet.size, i => scene.dots(i))
  for own, (x, y) in numbers {
    (stretch, others) = (stretch_of(own + 1), paths[..own] + paths[own + 1..])
    if not comes_near(paths[own], x, y, 30) {
      expect scene.room_for(own, numbers).first() is none
    } else if others.any(other => comes_near(other, x, y, touching, stretch)) {
      expect scene.room_for(own, numbers).first_where(spot => {
        not others.any(other => comes_near(other, spot.0, spot.1, touching + 2, stretch))
      }) is none
    }
  }
}

test "a full plot's numbers aren't covered by those that found no room" {
  picture = chart_of(2, List.filled(200, Pig { launch: 0, drive: 1000 }))
  expect find_number(picture, each(1, 10, 60)) is not none
}

test "a pig that stalls with every surge of the flow is drawn in red" {
  line = profile.parse("distance_m,elevation_m\n0,0\n1000,0\n2000,100\n")
  var rows = "time_s,distance_m,holdup,velocity_m_s\n"
  for i in 0..=720 {
    rows += "{i * 5},0,0.5,{1 + i % 2}\n{i * 5},2000,0.5,{1 + i % 2}\n"
  }

  grid = simulation.parse(rows, line)
  followed = track.follow(Pig { launch: 0 }, line, grid)
  (picture, stalls) = (draw(line, grid, [followed], 640, 400), followed.stalls())
  expect stalls.size > 100
  expect stalls.count(stall => not is_color(under(picture, stall.from), symbols.stalled.color)) == 0
}

test "paths that run close together keep their color" {
  pigs = List.filled_by(4, i => Pig { launch: i * 36_000_000, slip: 0, drive: 1000 })
  picture = chart_of(1, pigs)
  expect shown(picture, 100, 100 + each(0, 36, 72, 108)) == packed(symbols.moving.color)
}

// The pixel of a small chart that this point of a track is in.
fn pixel_of(point: track.Point) -> (Int, Int) {
  (
    90 + min(point.position * 440 / 2_000_000, 439),
    141 + min(point.time * 199 / 3_600_000_000, 198),
  )
}

fn under(picture: Canvas, point: track.Point) -> Rgb {
  (x, y) = pixel_of(point)
  picture.at(x, y)
}

fn ends_and_middle(from: track.Point, to: track.Point) -> [track.Point; 3] {
  middle = track.Point {
    time: (from.time + to.time) / 2,
    position: (from.position + to.position) / 2,
  }

  [from, middle, to]
}

// A cross may cover a stall, and anything may cover a path. But no mark hides one of its own kind.
test "every cross, stall and path has its color" (flows: [Flow; 7], fleet: Fleet) {
  (picture, tracks) = over_two_climbs(flows, fleet.map(entrant => entrant.pig()))
  crosses = tracks
    .filter(followed => followed.ending == :no_flow)
    .map(followed => Stall { from: followed.end, to: followed.end })
  for cross in crosses { expect is_color(under(picture, cross.from), shading.white) }

  stalls = tracks.flat_map(followed => followed.stalls())
  for stall in stalls {
    for point in ends_and_middle(stall.from, stall.to) {
      (x, y) = pixel_of(point)
      if crosses.any(cross => is_near(cross, x, y, 10)) { continue }
      expect is_color(picture.at(x, y), symbols.stalled.color)
    }
  }

  numbers = List.filled_by(fleet.size, i => find_number(picture, i + 1) else panic("it's hidden"))
  for leg in tracks.flat_map(followed => followed.legs) {
    for point in ends_and_middle(leg.from, leg.to) {
      (x, y) = pixel_of(point)
      if crosses.any(cross => is_near(cross, x, y, 10))
          or stalls.any(stall => is_near(stall, x, y, 5))
          or numbers.any(number => (number.0 - x).abs() <= 15 and (number.1 - y).abs() <= 11) {
        continue
      }

      expect is_color(picture.at(x, y), symbols.moving.color)
    }
  }
}

test "the 1 of a 10 isn't taken for a pig's number" {
  var picture = Canvas(41, 13, symbols.moving.color)
  lettering.write(edit picture, "10", 20, 6, :middle, shading.srgb(0x20140a))
  expect find_number(picture, 10) == (20, 6) and find_number(picture, 1) is none
}
