// Draws charts for the tests of their parts, and reads them back. The geometry here is the tests'
// own, so that a slip in layout.stet can't move both what's drawn and where it's looked for.
import shading { Rgb, Vec2, vec2 }
import ./canvas { Canvas, Rect }
import ./chart
import ./fixtures { profile_csv, second }
import ./layout { Height, Width }
import ./lettering
import ./pig { Pig }
import ./profile
import ./simulation { Grid, Sample }
import ./symbols
import ./track { Point, Stall, Track }
import ./units { Time, Velocity }
import ./window { Window }

pub const minute = 60 * second
pub const hour = 60 * minute

// A kilometre of level pipe, and one that climbs at 10%.
pub const one_climb = "0,0\n1000,0\n2000,100"

// Two kilometres, with climbs of 10% and 30%.
pub const two_climbs = "0,0\n300,0\n900,60\n1200,60\n2000,300"

// From 10 km to 18 km, and from 2 h to 8 h, in a flow of 1 m/s. Only its second quarter is steep.
pub const long_line = "10000,-40\n12000,-40\n14000,160\n18000,160"
pub const long_flows: List<(Time, Velocity)> = [(2 * hour, 1000), (8 * hour, 1000)]

// In metres a second.
pub type Flow = Int where -1 <= it <= 3

// Spreads these flows evenly from the start of an hour to its end.
pub fn hour_of(flows: [Flow]) -> List<(Time, Velocity)> {
  List.filled_by(flows.size, i => (i * hour / (flows.size - 1), flows[i] * 1000))
}

// Takes each of these velocities in turn, over and over, for `step` each.
pub fn surging(velocities: [Velocity], step: Time, until: Time) -> List<(Time, Velocity)> {
  List.filled_by(until / step + 1, i => (i * step, velocities[i % velocities.size]))
}

pub type Launch = Int where 0 <= it <= hour

// These are drawn from few values, so that pigs often share a path or a stall.
pub type Entrant { minute: Minute, is_slow: Bool, is_strong: Bool }
type Minute = Int where 0 <= it <= 60
pub type Fleet = List<Entrant> where 1 <= it.size <= 12

pub fn Entrant.pig(self) -> Pig {
  Pig {
    launch: @minute * minute,
    slip: if @is_slow { 4000 } else { 500 },
    drive: if @is_strong { 4000 } else { 500 },
  }
}

// A chart, with the points at its plot's top left and bottom right.
pub data Scene { picture: Canvas, tracks: List<Track>, first: Point, last: Point }

// The profile has these points. Each flow is the same all along it, and the holdup never changes.
pub fn Scene.new(
  points: Str,
  flows: [(Time, Velocity)],
  pigs: [Pig],
  width: Width = 640,
  height: Height = 400,
  holdup: F64 = 0.5,
  windows: [Window] = [],
) -> Scene {
  line = profile.parse(profile_csv(points))
  var samples = List<Sample>()
  for (time, velocity) in flows {
    for distance in [line.start(), line.end()] {
      samples.push(Sample { time, distance, holdup, velocity })
    }
  }

  grid = Grid.new(samples)
  tracks = pigs.map(pig => track.follow(pig, line, grid))
  Scene {
    picture: chart.draw(line, grid, tracks, width, height, windows),
    tracks,
    first: Point { time: grid.times.first(), position: line.start() },
    last: Point { time: grid.times.last(), position: line.end() },
  }
}

// At 640 by 400, this is 440 by 199 pixels at (90, 141). It's wrong if a label on the left is long
// enough to widen the margin.
pub fn Scene.plot(self) -> Rect {
  top = 84 + @picture.height / 7
  Rect { left: 90, top, width: @picture.width - 200, height: @picture.height - 60 - top }
}

pub fn at(metres: Int, seconds: Int) -> Point {
  Point { time: seconds * second, position: metres * 1000 }
}

// Where a point belongs in the picture, in pixels and their fractions.
pub fn Scene.place(self, point: Point) -> Vec2 {
  plot = @plot()
  x = F64(point.position - @first.position) * F64(plot.width)
    / F64(@last.position - @first.position)
  y = F64(point.time - @first.time) * F64(plot.height) / F64(@last.time - @first.time)
  vec2(F32(F64(plot.left) + x), F32(F64(plot.top) + y))
}

// The pixel that `place` is in. The outlet and the last time are in the plot's last column and row.
pub fn Scene.pixel_of(self, point: Point) -> (Int, Int) {
  (plot, place) = (@plot(), @place(point))
  (
    min(place.x.to_int_clamped(), plot.right() - 1),
    min(place.y.to_int_clamped(), plot.bottom() - 1),
  )
}

pub fn Scene.color_at(self, point: Point) -> Rgb {
  (x, y) = @pixel_of(point)
  @picture.at(x, y)
}

// A rectangle in the picture, by two opposite corners.
pub data Area { low: Vec2, high: Vec2 }

pub fn Area.around(top: Vec2, bottom: Vec2, across: F32, down: F32) -> Area {
  Area { low: top - vec2(across, down), high: bottom + vec2(across, down) }
}

// Whether it has this pixel's middle.
pub fn Area.has(self, x: Int, y: Int) -> Bool {
  @low.x <= F32(x) + 0.5 <= @high.x and @low.y <= F32(y) + 0.5 <= @high.y
}

// For each stall, what's within `reach` pixels of it, both across and down.
pub fn Scene.around_stalls(self, reach: F32) -> List<Area> {
  @stalls().map(stall => Area.around(@place(stall.from), @place(stall.to), reach, reach))
}

// The same for the middle of each cross.
pub fn Scene.around_crosses(self, reach: F32) -> List<Area> {
  @crosses().map(cross => Area.around(@place(cross), @place(cross), reach, reach))
}

pub fn Scene.stalls(self) -> List<Stall> { @tracks.flat_map(followed => followed.stalls()) }

pub fn Scene.crosses(self) -> List<Point> {
  @tracks.filter(followed => followed.ending == :no_flow).map(followed => followed.end)
}

// The color of a pig's number.
pub const badge_ink: u32 = 0x20140a

// Whether the picture has this text at this point. It compares the pixels that the pen fully
// covers.
pub fn Scene.has_text(
  self,
  text: Str,
  x: Int,
  y: Int,
  anchor: lettering.Anchor,
  ink: u32 = 0x1c2430,
) -> Bool {
  var alone = Canvas(@picture.width, @picture.height, shading.white)
  color = shading.srgb(ink)
  lettering.write(edit alone, text, x, y, anchor, color)
  var inked = 0
  for row in y - 8..y + 10 {
    for column in 0..@picture.width {
      if packed(alone.at(column, row)) != packed(color) { continue }
      if packed(@picture.at(column, row)) != packed(color) { return false }
      inked += 1
    }
  }

  inked > 0
}

// The middle of a pig's number, or none if it isn't there or anything is over it.
pub fn find_number(picture: Canvas, number: Int) -> (Int, Int)? {
  var alone = Canvas(41, 13, symbols.moving.color)
  lettering.write(edit alone, "{number}", 20, 6, :middle, shading.srgb(badge_ink))

  // This takes in the edge of any digit that would come before or after it.
  reach = lettering.width_of("{number}") / 2 + 3
  for y in 6..picture.height - 6 {
    for x in reach..picture.width - reach {
      if has_copy(picture, x, y, alone, reach) { return (x, y) }
    }
  }

  none
}

fn has_copy(picture: Canvas, x: Int, y: Int, alone: Canvas, reach: Int) -> Bool {
  for down in -5..=5 {
    for across in -reach..=reach {
      if not is_color(picture.at(x + across, y + down), alone.at(20 + across, 6 + down)) {
        return false
      }
    }
  }

  true
}

test "the 1 of a 10 isn't taken for a pig's number" {
  var picture = Canvas(41, 13, symbols.moving.color)
  lettering.write(edit picture, "10", 20, 6, :middle, shading.srgb(badge_ink))
  expect find_number(picture, 10) == (20, 6) and find_number(picture, 1) is none
}

pub fn packed(color: Rgb) -> u32 { color.opaque().to_packed() }

pub fn is_color(pixel: Rgb, color: Rgb) -> Bool {
  off = pixel - color
  off.r.abs() + off.g.abs() + off.b.abs() < 0.001
}

// Pixels to add to the smallest picture's width or height.
pub type Extra = Int where 0 <= it <= 60

// Part of an axis that may be tiny or huge, and anywhere from its start to its limit.
pub type Stretch { thousandths: Thousandths, digit: Digit, power: Power }
type Thousandths = Int where 0 <= it <= 1000
type Digit = Int where 1 <= it <= 9
type Power = Int where 0 <= it <= 15

pub fn Stretch.ends(self, limit: Int) -> [Int; 2] {
  length = min(@digit * Int(10).pow(@power), limit)
  low = (limit - length) / 1000 * @thousandths
  [low, low + length]
}
