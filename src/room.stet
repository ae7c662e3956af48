// Keeps track of which parts of the plot are spoken for, to find a clear spot for each pig's
// number.
import shading { Vec2 }
import ./band { Band, Spot }
import ./canvas { Rect }
import ./symbols { badge_radius }

// A pig's number, which is a circle that's stretched by some pixels each way.
pub data Badge { wanted: Spot, stretch: Size, path: List<Vec2> }

// These are pixels from a badge's middle to a path. Rounding the path to pixels adds less than one.
const beside = 29  // It's no further than this from its own, if there's room.
const nearby = 24  // It could seem to belong to one that's this near.
const touching = badge_radius + symbols.path_reach + 1  // It may touch one that's this near.

// A pixel is taken if a badge's circle would touch a mark from there. So trying a spot doesn't mean
// looking at all that the badge would cover.
pub type Room { plot: Rect, is_taken: List<Bool> }

pub fn Room.new(plot: Rect) -> Room {
  Room { plot, is_taken: List.filled(plot.width * plot.height, false) }
}

// Reserves the pixels around a mark that runs straight down from `top` to `bottom`. It extends by
// `reach` each way, and by `stretch` more to each side.
pub fn Room.reserve(edit self, top: Spot, bottom: Spot, reach: Size, stretch: Size = 0) {
  (across, down) = (reach + stretch + badge_radius, reach + badge_radius)
  (left, right) = (max(top.x - across, @plot.left), min(top.x + across + 1, @plot.right()))
  for y in max(top.y - down, @plot.top)..min(bottom.y + down + 1, @plot.bottom()) {
    @is_taken[@plot.index_of(left, y)..@plot.index_of(right, y)].fill(true)
  }
}

fn Room.reserve_badge(edit self, spot: Spot, stretch: Size) {
  @reserve(spot, spot, badge_radius, stretch)
}

// A clear spot for each badge, or none if the plot is full. Those that fit by their paths go first,
// and of those the ones with the shortest paths, which have the least choice.
pub fn Room.place(edit self, badges: [Badge]) -> List<Spot?> {
  if badges.is_empty() { return [] }
  (near, touched) = (Traffic(@plot, badges, nearby), Traffic(@plot, badges, touching))
  var spots: List<Spot?> = List.filled(badges.size, none)
  for i in List.filled_by(badges.size, i => i).sorted_by(i => badges[i].span()) {
    spots[i] = @find_by_path(badges[i], near, touched)
    if spots[i] is some(spot) { @reserve_badge(spot, badges[i].stretch) }
  }

  @place_the_rest(badges, edit spots, (spot, stretch) => near.is_free(spot, stretch))
  @place_the_rest(badges, edit spots, (spot, stretch) => touched.is_free(spot, stretch))
  @place_the_rest(badges, edit spots, (_, _) => true)
  spots
}

fn Badge.span(self) -> F32 { (@path[@path.size - 1] - @path[0]).length() }

fn Badge.nearest(self, spots: [Spot]) -> Spot? {
  spots.min_by(spot => spot.squared_distance(@wanted))
}

// A badge stays where it's wanted if it touches nothing there. One that has to move keeps well away
// from other paths and off the frame if it can. It only touches a path if it has no other room.
fn Room.find_by_path(self, badge: Badge, near: Traffic, touched: Traffic) -> Spot? {
  (path, stretch) = (Band.along(badge.path), badge.stretch)
  (own_near, own_touched) = (path.widened(nearby), path.widened(touching))
  if @is_clear(badge.wanted, stretch) and touched.is_free(badge.wanted, stretch, own_touched) {
    return badge.wanted
  }

  // This works outward from the path, so of each kind of spot it keeps one of the nearest.
  var apart: Spot? = none, clear: Spot? = none, searched = Band.empty()
  for distance in 0..=beside {
    around = path.widened(distance)
    ring = around.spots_outside(searched).filter(spot => @is_clear(spot, stretch))
    searched = around
    if distance <= nearby {
      best = ring.filter(spot => not @overhangs(spot) and near.is_free(spot, stretch, own_near))
      if not best.is_empty() { return badge.nearest(best) }
    }

    apart =
      apart else badge.nearest(ring.filter(spot => touched.is_free(spot, stretch, own_touched)))
    clear = clear else badge.nearest(ring)
  }

  apart else clear
}

// Fills the plot with clear spots that will do, and gives the nearest to each badge that has none.
// A search for each badge would take far too long in a crowd.
fn Room.place_the_rest(
  edit self,
  badges: [Badge],
  edit spots: [Spot?],
  will_do: fn(Spot, Size) -> Bool,
) {
  left_over = List.filled_by(badges.size, i => i).filter(i => spots[i] is none)
  stretch = left_over.map(i => badges[i].stretch).max() else return
  var spare = List<Spot>()
  for y in @plot.top..@plot.bottom() {
    for x in @plot.left..@plot.right() {
      spot = Spot { x, y }
      if not @overhangs(spot) and @is_clear(spot, stretch) and will_do(spot, stretch) {
        @reserve_badge(spot, stretch)
        spare.push(spot)
      }
    }
  }

  for i in left_over {
    nearest = spare.find_min_by(spot => spot.squared_distance(badges[i].wanted)) else return
    spots[i] = spare.swap_remove(nearest)
  }
}

// A badge may overhang the plot's top or bottom, so that it can be on a path there.
fn Room.is_clear(self, spot: Spot, stretch: Size) -> Bool {
  across = badge_radius + stretch
  if not @plot.left + across <= spot.x < @plot.right() - across { return false }
  if not @plot.top <= spot.y < @plot.bottom() { return false }
  middle = @plot.index_of(spot.x, spot.y)
  not @is_taken[middle - stretch..middle + stretch + 1].has(true)
}

fn Room.overhangs(self, spot: Spot) -> Bool {
  not @plot.top + badge_radius <= spot.y < @plot.bottom() - badge_radius
}

// How many paths come within some distance of each pixel of the plot, counting up to two.
type Traffic { plot: Rect, counts: List<u8> }

fn Traffic.new(plot: Rect, badges: [Badge], distance: Size) -> Traffic {
  var counts = List.filled(plot.width * plot.height, u8(0))
  for badge in badges {
    around = Band.along(badge.path).widened(distance)
    for n, run in around.runs {
      y = around.top + n
      if not plot.top <= y < plot.bottom() { continue }
      (left, right) = (max(run.left, plot.left), min(run.right + 1, plot.right()))
      for edit count in counts[plot.index_of(left, y)..plot.index_of(right, y)] {
        count = min(count, 1) + 1
      }
    }
  }

  Traffic { plot, counts }
}

// Whether no path comes that near to a badge, but for the one that gave the pixels in `own`.
fn Traffic.is_free(self, spot: Spot, stretch: Size, own: Band = Band.empty()) -> Bool {
  for x in spot.x - stretch..=spot.x + stretch {
    allowed = if own.has(Spot { ..spot, x }) { 1 } else { 0 }
    if @counts[@plot.index_of(x, spot.y)] > allowed { return false }
  }

  true
}
