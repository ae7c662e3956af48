// Draws charts for the tests of their parts, and reads them back. The geometry here is the tests'
// own, so that a slip in layout.stet can't move both what's drawn and where it's looked for.
import shading { Rgb, Vec2, vec2 }
import ./canvas { Canvas, Rect }
import ./chart
import ./fixtures { profile_csv, second }
import ./layout { Height, Width }
import ./lettering
import ./pig { Pig }
import ./profile
import ./simulation { Grid, Sample }
import ./track { Point, Track }
import ./units { Time, Velocity }
import ./window { Window }

pub const minute = 60 * second
pub const hour = 60 * minute

// A kilometre of level pipe, and one that climbs at 10%.
pub const one_climb = "0,0\n1000,0\n2000,100"

// From 10 km to 18 km, and from 2 h to 8 h, in a flow of 1 m/s. Only its second quarter is steep.
pub const long_line = "10000,-40\n12000,-40\n14000,160\n18000,160"
pub const long_flows: List<(Time, Velocity)> = [(2 * hour, 1000), (8 * hour, 1000)]

// In metres a second.
pub type Flow = Int where -1 <= it <= 3

// Spreads these flows evenly from the start of an hour to its end.
pub fn hour_of(flows: [Flow]) -> List<(Time, Velocity)> {
  List.filled_by(flows.size, i => (i * hour / (flows.size - 1), flows[i] * 1000))
}

// A chart, with the points at its plot's top left and bottom right.
pub data Scene { picture: Canvas, tracks: List<Track>, first: Point, last: Point }

// The profile has these points. Each flow is the same all along it, and the holdup never changes.
pub fn Scene.new(
  points: Str,
  flows: [(Time, Velocity)],
  pigs: [Pig],
  width: Width = 640,
  height: Height = 400,
  holdup: F64 = 0.5,
  windows: [Window] = [],
) -> Scene {
  line = profile.parse(profile_csv(points))
  var samples = List<Sample>()
  for (time, velocity) in flows {
    for distance in [line.start(), line.end()] {
      samples.push(Sample { time, distance, holdup, velocity })
    }
  }

  grid = Grid.new(samples)
  tracks = pigs.map(pig => track.follow(pig, line, grid))
  Scene {
    picture: chart.draw(line, grid, tracks, width, height, windows),
    tracks,
    first: Point { time: grid.times.first(), position: line.start() },
    last: Point { time: grid.times.last(), position: line.end() },
  }
}

// At 640 by 400, this is 440 by 199 pixels at (90, 141). It's wrong if a label on the left is long
// enough to widen the margin.
pub fn Scene.plot(self) -> Rect {
  top = 84 + @picture.height / 7
  Rect { left: 90, top, width: @picture.width - 200, height: @picture.height - 60 - top }
}

pub fn at(metres: Int, seconds: Int) -> Point {
  Point { time: seconds * second, position: metres * 1000 }
}

// Where a point belongs in the picture, in pixels and their fractions.
pub fn Scene.place(self, point: Point) -> Vec2 {
  plot = @plot()
  x = F64(point.position - @first.position) * F64(plot.width)
    / F64(@last.position - @first.position)
  y = F64(point.time - @first.time) * F64(plot.height) / F64(@last.time - @first.time)
  vec2(F32(F64(plot.left) + x), F32(F64(plot.top) + y))
}

// The pixel that `place` is in. The outlet and the last time are in the plot's last column and row.
pub fn Scene.pixel_of(self, point: Point) -> (Int, Int) {
  (plot, place) = (@plot(), @place(point))
  (
    min(place.x.to_int_clamped(), plot.right() - 1),
    min(place.y.to_int_clamped(), plot.bottom() - 1),
  )
}

// The color of a pig's number.
pub const badge_ink: u32 = 0x20140a

// Whether the picture has this text at this point. It compares the pixels that the pen fully
// covers.
pub fn Scene.has_text(
  self,
  text: Str,
  x: Int,
  y: Int,
  anchor: lettering.Anchor,
  ink: u32 = 0x1c2430,
) -> Bool {
  var alone = Canvas(@picture.width, @picture.height, shading.white)
  color = shading.srgb(ink)
  lettering.write(edit alone, text, x, y, anchor, color)
  var inked = 0
  for row in y - 8..y + 10 {
    for column in 0..@picture.width {
      if packed(alone.at(column, row)) != packed(color) { continue }
      if packed(@picture.at(column, row)) != packed(color) { return false }
      inked += 1
    }
  }

  inked > 0
}

pub fn packed(color: Rgb) -> u32 { color.opaque().to_packed() }

// Pixels to add to the smallest picture's width or height.
pub type Extra = Int where 0 <= it <= 60

// Part of an axis that may be tiny or huge, and anywhere from its start to its limit.
pub type Stretch { thousandths: Thousandths, digit: Digit, power: Power }
type Thousandths = Int where 0 <= it <= 1000
type Digit = Int where 1 <= it <= 9
type Power = Int where 0 <= it <= 15

pub fn Stretch.ends(self, limit: Int) -> [Int; 2] {
  length = min(@digit * Int(10).pow(@power), limit)
  low = (limit - length) / 1000 * @thousandths
  [low, low + length]
}
