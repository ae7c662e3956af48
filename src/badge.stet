// Chooses a spot for each pig's number. The spot is always clear of stalls, crosses and other
// numbers. In order of preference, it's:
//
// 1. Where the number is wanted, unless it would touch another pig's path there.
// 2. On or beside its own path, with the best `Spacing` from the others that it can get.
// 3. Further off, again with the best `Spacing`.
import shading { Vec2, vec2 }
import ./band { Band, Spot }
import ./pen
import ./room { Room, Traffic }
import ./symbols { badge_radius }
import ./track { Leg }

// These are pixels from a badge's middle to a path. Rounding the path to pixels adds less than one.
const beside = 29  // It's no further than this from its own, if there's room.
const nearby = 24  // It could seem to belong to one that's this near.
const touching = badge_radius + symbols.path_reach + 1  // It may touch one that's this near.

// How far a badge's middle is meant to be from its own stalls, which leaves a gap of 2 pixels.
const clearance = F32(badge_radius + symbols.stall_reach + 2)

// How well a spot keeps away from other pigs' paths, with the best first. They have to be over
// `gap` from it, and a search by the pig's own path goes as far out as `furthest`.
table Spacing  | gap: Size | furthest: Size {
  well_away    | nearby    | nearby
  not_touching | touching  | beside
  may_touch    | 0         | beside
}

// A pig's number, which is a circle that's stretched by some pixels each way.
pub data Badge { wanted: Spot, stretch: Size, path: List<Vec2> }

// The path has a point for the pig's launch, and one for the end of each of its legs.
pub fn Badge.new(number: Int, pig_count: Int, path: [Vec2], legs: [Leg]) -> Badge {
  // Each pig's number is further along than the last's, to spread out those on one path.
  share = F32(number) / F32(pig_count + 1)
  wanted = Spot.at(wanted_point(path, legs, share))
  Badge { wanted, stretch: symbols.stretch_for("{number}"), path }
}

// A point that's part of the way along the pig's longest run between stalls. If no run is long
// enough, it's beside the path at part of the way through its time, where a stall won't cover it.
fn wanted_point(path: [Vec2], legs: [Leg], share: F32) -> Vec2 {
  var longest = path[..1], first = 0
  for alike in legs.chunks_by(leg => leg.is_stalled) {
    run = path[first..first + alike.size + 1]
    if extent(run).x > extent(longest).x { longest = run }
    first += alike.size
  }

  spare = extent(longest).x - 2 * clearance
  if spare > 0 {
    return pen.point_at_x(longest, longest[0].x + clearance + spare * share)
  }

  y = shading.mix(path[0].y, path[path.size - 1].y, share)
  pen.point_at_y(path, y) + vec2(clearance, 0)
}

fn extent(path: [Vec2]) -> Vec2 { path[path.size - 1] - path[0] }

// A spot for each badge, or none if the plot is full. The room has the stalls and crosses.
pub fn place_all(badges: [Badge], take room: Room) -> List<Spot?> {
  if badges.is_empty() { return [] }
  var obstacles = Obstacles(room, badges)
  var spots: List<Spot?> = List.filled(badges.size, none)

  // Pigs with the shortest paths go first, since they have the least choice.
  for i in List.filled_by(badges.size, i => i).sorted_by(i => extent(badges[i].path).length()) {
    spots[i] = obstacles.wanted_spot(badges[i]) else obstacles.spot_by_path(badges[i])
    if spots[i] is some(spot) { obstacles.room.reserve_badge(spot, badges[i].stretch) }
  }

  for spacing in Spacing.all { obstacles.place_further_off(badges, edit spots, spacing) }
  spots
}

// The marks, and the paths at each distance that matters.
type Obstacles { room: Room, near: Traffic, touched: Traffic }

fn Obstacles.new(take room: Room, badges: [Badge]) -> Obstacles {
  var near = Traffic(room.plot, Spacing.well_away.gap)
  var touched = Traffic(room.plot, Spacing.not_touching.gap)
  for badge in badges {
    path = Band.along(badge.path)
    near.add(path)
    touched.add(path)
  }

  Obstacles { room, near, touched }
}

// The badge's own path doesn't count, and `own` is that path widened by the spacing's gap. A spot
// that's well away from the others keeps off the plot's frame too.
fn Obstacles.has_spacing(self, spacing: Spacing, spot: Spot, stretch: Size, own: Band) -> Bool {
  match spacing {
    :well_away => not @room.overhangs(spot) and @near.is_clear_of_paths(spot, stretch, own)
    :not_touching => @touched.is_clear_of_paths(spot, stretch, own)
    :may_touch => true
  }
}

fn Obstacles.wanted_spot(self, badge: Badge) -> Spot? {
  if not @room.is_clear_of_marks(badge.wanted, badge.stretch) { return none }
  own = Band.along(badge.path).widened(Spacing.not_touching.gap)
  if @has_spacing(:not_touching, badge.wanted, badge.stretch, own) { badge.wanted } else { none }
}

// Of the spots with the best spacing, this takes the nearest to the path, and then the nearest to
// where the badge is wanted.
fn Obstacles.spot_by_path(self, badge: Badge) -> Spot? {
  path = Band.along(badge.path)
  var rings = Rings { path, stretch: badge.stretch }
  for spacing in Spacing.all {
    own = path.widened(spacing.gap)
    for distance in 0..=spacing.furthest {
      rings.extend_to(distance, @room)
      spots = rings.spots[distance].filter(spot => @has_spacing(spacing, spot, badge.stretch, own))
      if spots.min_by(spot => spot.squared_distance(badge.wanted)) is some(spot) { return spot }
    }
  }

  none
}

// The spots at each distance from a path where a badge is clear of the marks. They're slow to find,
// so a ring is only worked out when a search first gets to it.
type Rings { path: Band, stretch: Size, spots: List<List<Spot>> = [], covered: Band = Band.empty() }

fn Rings.extend_to(edit self, distance: Size, room: Room) {
  while @spots.size <= distance {
    around = @path.widened(@spots.size)
    ring = around.spots_outside(@covered).filter(spot => room.is_clear_of_marks(spot, @stretch))
    @spots.push(ring)
    @covered = around
  }
}

// Fills the plot with spots that have this spacing, and gives the nearest to each badge that has
// none. A search for each badge would take far too long in a crowd.
fn Obstacles.place_further_off(edit self, badges: [Badge], edit spots: [Spot?], spacing: Spacing) {
  left_over = List.filled_by(badges.size, i => i).filter(i => spots[i] is none)
  stretch = left_over.map(i => badges[i].stretch).max() else return
  (plot, no_path) = (@room.plot, Band.empty())
  var spare = List<Spot>()
  for y in plot.top..plot.bottom() {
    for x in plot.left..plot.right() {
      spot = Spot { x, y }
      if not @room.overhangs(spot)
          and @room.is_clear_of_marks(spot, stretch)
          and @has_spacing(spacing, spot, stretch, no_path) {
        @room.reserve_badge(spot, stretch)
        spare.push(spot)
      }
    }
  }

  for i in left_over {
    nearest = spare.find_min_by(spot => spot.squared_distance(badges[i].wanted)) else return
    spots[i] = spare.swap_remove(nearest)
  }
}
