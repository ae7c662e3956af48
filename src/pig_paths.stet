// Draws pigs' tracks over the holdup.
import shading { Vec2, vec2 }
import ./band { Spot }
import ./canvas { Canvas }
import ./layout { Layout }
import ./pen
import ./room { Badge, Room }
import ./symbols
import ./track { Leg, Point, Stall, Track }

// How far the middle of a pig's number is meant to be from its own stalls, in pixels.
const badge_clearance = F32(symbols.badge_radius + symbols.stall_reach + 2)

pub fn draw(edit canvas: Canvas, layout: Layout, tracks: [Track]) {
  paths = tracks.map(track => path(layout, track.start, track.legs))
  stalls = tracks.flat_map(track => track.stalls()).map(stall => stall_line(layout, stall))
  crosses = tracks.filter_map(track => {
    if track.ending == :no_flow { some(place(layout, track.end)) } else { none }
  })

  var free = Room(layout.plot())
  for stall in stalls {
    free.reserve(Spot.at(stall[0]), Spot.at(stall[1]), symbols.stall_reach)
  }

  for cross in crosses {
    free.reserve(Spot.at(cross), Spot.at(cross), symbols.cross_reach)
  }

  // Pigs tend to stall in the same places, so stalls go over every path.
  symbols.draw_outlined(edit canvas, symbols.moving, paths)
  draw_badges(edit canvas, layout, tracks, free)
  symbols.draw_outlined(edit canvas, symbols.stalled, stalls)
  symbols.draw_crosses(edit canvas, crosses)
}

fn stall_line(layout: Layout, stall: Stall) -> List<Vec2> {
  [place(layout, stall.from), place(layout, stall.to)]
}

fn path(layout: Layout, start: Point, legs: [Leg]) -> List<Vec2> {
  [place(layout, start)] + legs.map(leg => place(layout, leg.to))
}

// Numbers each pig, in a spot that's free unless the plot has no room left.
fn draw_badges(edit canvas: Canvas, layout: Layout, tracks: [Track], take free: Room) {
  // Each pig's number is further along than the last's, to spread out those on one path.
  badges = List.filled_by(tracks.size, i => Badge {
    wanted: Spot.at(badge_place(layout, tracks[i], F32(i + 1) / F32(tracks.size + 1))),
    stretch: symbols.stretch_for("{i + 1}"),
    path: path(layout, tracks[i].start, tracks[i].legs),
  })

  // Those that found no room go underneath, so that the others can still be read.
  spots = free.place(badges)
  for i, spot in spots {
    if spot is none { symbols.draw_badge(edit canvas, "{i + 1}", badges[i].wanted) }
  }

  for i, spot in spots {
    if spot is some(found) { symbols.draw_badge(edit canvas, "{i + 1}", found) }
  }
}

// A point that's part of the way along the pig's longest run between stalls. If no run is long
// enough, it's beside the path at part of the way through its time, where a stall won't cover it.
fn badge_place(layout: Layout, track: Track, share: F32) -> Vec2 {
  var longest = path(layout, track.start, [])
  for legs in track.legs.chunks_by(leg => leg.is_stalled) {
    run = path(layout, legs[0].from, legs)
    if extent(run) > extent(longest) { longest = run }
  }

  room = extent(longest) - 2 * badge_clearance
  if room > 0 {
    return pen.point_at_x(longest, longest[0].x + badge_clearance + room * share)
  }

  y = shading.mix(place(layout, track.start).y, place(layout, track.end).y, share)
  pen.point_at_y(path(layout, track.start, track.legs), y) + vec2(badge_clearance, 0)
}

fn extent(run: [Vec2]) -> F32 { run[run.size - 1].x - run[0].x }

fn place(layout: Layout, point: Point) -> Vec2 {
  claim never panics
  claim 0 <= result.x < F32(layout.width) and 0 <= result.y < F32(layout.height)
  claim layout.across.is_position_of(point.position, result.x)
  claim layout.down.is_position_of(point.time, result.y)

  vec2(layout.across.position_of(point.position), layout.down.position_of(point.time))
}
