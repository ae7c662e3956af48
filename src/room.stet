// Keeps track of what's in the way of a pig's number. A Room knows about the marks, which are
// stalls, crosses and other numbers, and Traffic knows about the paths. badge.stet does the
// choosing.
import ./band { Band, Spot }
import ./canvas { Rect }
import ./symbols { badge_radius }

// A pixel is taken if a badge's circle would touch a mark from there. So trying a spot doesn't mean
// looking at all that the badge would cover.
pub type Room { pub readonly plot: Rect, is_taken: List<Bool> }

pub fn Room.new(plot: Rect) -> Room {
  Room { plot, is_taken: List.filled(plot.width * plot.height, false) }
}

// Reserves the pixels around a mark that runs straight down from `top` to `bottom`. It extends by
// `reach` each way, and by `stretch` more to each side.
pub fn Room.reserve(edit self, top: Spot, bottom: Spot, reach: Size, stretch: Size = 0) {
  (across, down) = (reach + stretch + badge_radius, reach + badge_radius)
  (left, right) = (max(top.x - across, @plot.left), min(top.x + across + 1, @plot.right()))
  for y in max(top.y - down, @plot.top)..min(bottom.y + down + 1, @plot.bottom()) {
    @is_taken[@plot.index_of(left, y)..@plot.index_of(right, y)].fill(true)
  }
}

pub fn Room.reserve_badge(edit self, spot: Spot, stretch: Size) {
  @reserve(spot, spot, badge_radius, stretch)
}

// Whether a badge fits here without touching a mark. It has to be between the plot's sides, but may
// overhang its top or bottom, so that it can be on a path there.
pub fn Room.is_clear_of_marks(self, spot: Spot, stretch: Size) -> Bool {
  across = badge_radius + stretch
  if not @plot.left + across <= spot.x < @plot.right() - across { return false }
  if not @plot.top <= spot.y < @plot.bottom() { return false }
  middle = @plot.index_of(spot.x, spot.y)
  not @is_taken[middle - stretch..middle + stretch + 1].has(true)
}

pub fn Room.overhangs(self, spot: Spot) -> Bool {
  not @plot.top + badge_radius <= spot.y < @plot.bottom() - badge_radius
}

// How many paths come within `distance` of each pixel of the plot, counting up to two.
pub type Traffic { plot: Rect, distance: Size, counts: List<u8> }

pub fn Traffic.new(plot: Rect, distance: Size) -> Traffic {
  Traffic { plot, distance, counts: List.filled(plot.width * plot.height, u8(0)) }
}

pub fn Traffic.add(edit self, path: Band) {
  around = path.widened(@distance)
  for n, run in around.runs {
    y = around.top + n
    if not @plot.top <= y < @plot.bottom() { continue }
    (left, right) = (max(run.left, @plot.left), min(run.right + 1, @plot.right()))
    for edit count in @counts[@plot.index_of(left, y)..@plot.index_of(right, y)] {
      count = min(count, 1) + 1
    }
  }
}

// Whether no path comes that near to a badge, but for the one that gave the pixels in `own`.
pub fn Traffic.is_clear_of_paths(self, spot: Spot, stretch: Size, own: Band) -> Bool {
  for x in spot.x - stretch..=spot.x + stretch {
    allowed = if own.has(Spot { ..spot, x }) { 1 } else { 0 }
    if @counts[@plot.index_of(x, spot.y)] > allowed { return false }
  }

  true
}
