// The pixels of a pig's path, or those within some distance of it.
import shading { Vec2, vec2 }
import ./pen

// A pixel of the picture.
pub data Spot { x: Int, y: Int }

pub fn Spot.at(point: Vec2) -> Spot {
  Spot { x: point.x.to_int_clamped(), y: point.y.to_int_clamped() }
}

pub fn Spot.squared_distance(self, other: Spot) -> Int {
  (@x - other.x).pow(2) + (@y - other.y).pow(2)
}

// The first and last pixel in a row.
pub data Run { left: Int, right: Int }

// A path only goes right and down, so each row from the top has just one run.
pub type Band { pub readonly top: Int, pub readonly runs: List<Run> }

pub fn Band.empty() -> Band { Band { top: 0, runs: [] } }

pub fn Band.along(path: [Vec2]) -> Band {
  require not path.is_empty()

  (top, bottom) = (Spot.at(path[0]).y, Spot.at(path[path.size - 1]).y)
  crossings = List.filled_by(bottom - top + 2, n => Spot.at(pen.point_at_y(path, F32(top + n))).x)
  runs = List.filled_by(bottom - top + 1, n => Run { left: crossings[n], right: crossings[n + 1] })
  Band { top, runs }
}

// The pixels that are at most `distance` from one of these.
pub fn Band.widened(self, distance: Size) -> Band {
  var runs =
    List.filled(@runs.size + 2 * distance, Run { left: Int.max_value(), right: Int.min_value() })
  for down in -distance..=distance {
    across = (distance * distance - down * down).isqrt()
    for n, run in @runs {
      edit wider = runs[n + distance + down]
      wider.left = min(wider.left, run.left - across)
      wider.right = max(wider.right, run.right + across)
    }
  }

  Band { top: @top - distance, runs }
}

pub fn Band.has(self, spot: Spot) -> Bool {
  @runs.get(spot.y - @top) is some(run) and run.left <= spot.x <= run.right
}

// The pixels that this band has, beyond one that's inside it.
pub fn Band.spots_outside(self, inner: Band) -> List<Spot> {
  var spots = List<Spot>()
  for n, run in @runs {
    y = @top + n
    hole = inner.runs.get(y - inner.top) else Run { left: run.right + 1, right: run.right }
    for x in run.left..hole.left { spots.push(Spot { x, y }) }
    for x in hole.right + 1..=run.right { spots.push(Spot { x, y }) }
  }

  spots
}

test "a band has the pixels that a path crosses, and widens by a circle" {
  path = Band.along([vec2(1.5, 1.5), vec2(5.5, 2.5), vec2(5.5, 3.5)])
  expect path.top == 1 and path.runs.map(run => (run.left, run.right)) == [(1, 3), (3, 5), (5, 5)]
  wider = path.widened(2)
  expect wider.top == -1
  expect wider.runs.map(run => (run.left, run.right))
    == [(1, 3), (0, 5), (-1, 6), (0, 7), (1, 7), (3, 6), (5, 5)]
}

test "a ring has the pixels that one band adds to another" {
  dot = Band.along([vec2(5.5, 5.5)])
  expect dot.spots_outside(Band.empty()) == [Spot { x: 5, y: 5 }]
  expect dot.widened(1).spots_outside(dot).map(spot => (spot.x, spot.y))
    == [(5, 4), (4, 5), (6, 5), (5, 6)]
}
