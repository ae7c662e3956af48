// Keeps track of which parts of the plot are spoken for, to find a clear spot for each pig's
// number.
import shading { Vec2 }
import ./canvas { Rect }
import ./pen

// A pig's number, which is a circle that's stretched by some pixels each way.
pub data Badge { wanted: Spot, stretch: Size, path: List<Vec2> }
pub const badge_radius = 11

// A pixel of the picture.
pub data Spot { x: Int, y: Int }

pub fn Spot.at(point: Vec2) -> Spot {
  Spot { x: point.x.to_int_clamped(), y: point.y.to_int_clamped() }
}

fn Spot.squared_distance(self, other: Spot) -> Int { (@x - other.x).pow(2) + (@y - other.y).pow(2) }

// How far a mark extends from its middle pixel.
pub data Reach { across: Size, down: Size }

// A pixel is taken if a badge's circle would touch a mark from there. So trying a spot doesn't mean
// looking at all that the badge would cover.
pub type Room { plot: Rect, is_taken: List<Bool> }

// Spots beside a path are tried this many pixels apart, and up to this far from it.
const sidestep = 6
const furthest = 30

pub fn Room.new(plot: Rect) -> Room {
  Room { plot, is_taken: List.filled(plot.width * plot.height, false) }
}

// Reserves the pixels around a mark that runs straight down from `top` to `bottom`.
pub fn Room.reserve(edit self, top: Spot, bottom: Spot, reach: Reach) {
  (across, down) = (reach.across + badge_radius, reach.down + badge_radius)
  (left, right) = (max(top.x - across, @plot.left), min(top.x + across + 1, @plot.right()))
  for y in max(top.y - down, @plot.top)..min(bottom.y + down + 1, @plot.bottom()) {
    @is_taken[@plot.index_of(left, y)..@plot.index_of(right, y)].fill(true)
  }
}

fn Room.reserve_badge(edit self, spot: Spot, stretch: Size) {
  @reserve(spot, spot, Reach { across: badge_radius + stretch, down: badge_radius })
}

// A clear spot for each badge, or none if the plot is full. Those that fit by their paths go first.
pub fn Room.place(edit self, badges: [Badge]) -> List<Spot?> {
  var spots = List<Spot?>(), left_over = List<Size>()
  for i, badge in badges {
    spot = @find_by_path(badge)
    if spot is some(found) { @reserve_badge(found, badge.stretch) } else { left_over.push(i) }
    spots.push(spot)
  }

  // The rest of the plot is searched just once, or a crowd would take far too long.
  longest = left_over.map(i => badges[i].stretch).max() else return spots
  var spare = @reserve_the_rest(longest)
  for i in left_over {
    nearest = spare.find_min_by(spot => spot.squared_distance(badges[i].wanted)) else break
    spots[i] = spare.swap_remove(nearest)
  }

  spots
}

// Returns the wanted spot if it's clear, or else the nearest clear spot on the path, which runs
// from left to right. If the whole path is taken, the spot is as little to one side of it as it can
// be.
fn Room.find_by_path(self, badge: Badge) -> Spot? {
  (first, last) = (badge.path[0].x, badge.path[badge.path.size - 1].x)
  on_path = List.filled_by((last - first).to_int_clamped() + 1, n => {
    Spot.at(pen.point_at_x(badge.path, first + F32(n)))
  })

  spots = [badge.wanted] + on_path.sorted_by(spot => spot.squared_distance(badge.wanted))
  for aside in 0..=furthest by sidestep {
    for spot in spots {
      for x in [spot.x + aside, spot.x - aside] {
        if @is_clear(Spot { ..spot, x }, badge.stretch) { return Spot { ..spot, x } }
      }
    }
  }

  none
}

// Fills the plot with spots for badges, and returns them.
fn Room.reserve_the_rest(edit self, stretch: Size) -> List<Spot> {
  var spots = List<Spot>()
  for y in @plot.top + badge_radius..@plot.bottom() - badge_radius {
    for x in @plot.left..@plot.right() {
      if not @is_clear(Spot { x, y }, stretch) { continue }
      @reserve_badge(Spot { x, y }, stretch)
      spots.push(Spot { x, y })
    }
  }

  spots
}

// A badge may overhang the plot's top or bottom, so that it can be on a path there.
fn Room.is_clear(self, spot: Spot, stretch: Size) -> Bool {
  across = badge_radius + stretch
  if not @plot.left + across <= spot.x < @plot.right() - across { return false }
  if not @plot.top <= spot.y < @plot.bottom() { return false }
  middle = @plot.index_of(spot.x, spot.y)
  not @is_taken[middle - stretch..middle + stretch + 1].has(true)
}
