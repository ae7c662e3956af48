// Keeps track of which parts of the plot are spoken for, to find a clear spot for a pig's number.
import shading { Vec2 }
import ./canvas { Rect }
import ./pen

pub type Room { plot: Rect, taken: Set<(Int, Int)> }

// How far a mark extends from its middle pixel.
pub data Reach { across: Size, down: Size }

// Spots beside a path are tried this many pixels apart.
const sidestep = 6

pub fn Room.new(plot: Rect) -> Room { Room { plot, taken: Set() } }

// Reserves the pixels around a mark that runs straight down from `top` to `bottom`.
pub fn Room.reserve(edit self, top: Vec2, bottom: Vec2, reach: Reach) {
  x = top.x.to_int_clamped()
  for row in top.y.to_int_clamped() - reach.down..=bottom.y.to_int_clamped() + reach.down {
    for column in x - reach.across..=x + reach.across { @taken.add((column, row)) }
  }
}

// Returns `wanted` if it's clear, or else the nearest clear spot on the path, which runs from left
// to right. If the whole path is taken, the spot is as little to one side of it as it can be.
pub fn Room.find(self, wanted: Vec2, path: [Vec2], reach: Reach) -> Vec2? {
  require not path.is_empty()

  (first, last) = (path[0].x, path[path.size - 1].x)
  on_path =
    List.filled_by((last - first).to_int_clamped() + 1, n => pen.point_at_x(path, first + F32(n)))
  spots = [wanted] + on_path.sorted_by(spot => (spot - wanted).length())
  for aside in 0..@plot.width by sidestep {
    for spot in spots {
      for x in [spot.x + F32(aside), spot.x - F32(aside)] {
        if @is_clear(x.to_int_clamped(), spot.y.to_int_clamped(), reach) {
          return shading.vec2(x, spot.y)
        }
      }
    }
  }

  none
}

fn Room.is_clear(self, x: Int, y: Int, reach: Reach) -> Bool {
  if x - reach.across < @plot.left or x + reach.across >= @plot.right() { return false }
  for row in y - reach.down..=y + reach.down {
    for column in x - reach.across..=x + reach.across {
      if @taken.has((column, row)) { return false }
    }
  }

  true
}

test "a spot is where it's wanted, or along the path, or beside it, or nowhere" {
  var room = Room(Rect { left: 0, top: 0, width: 40, height: 40 })
  (path, reach) = ([shading.vec2(10, 20), shading.vec2(15, 20)], Reach { across: 2, down: 2 })
  var found = List<F32>()
  while room.find(path[0], path, reach) is some(spot) {
    found.push(spot.x)
    room.reserve(spot, spot, reach)
  }

  expect found == [10, 15, 4, 20, 25, 30, 35]
}
