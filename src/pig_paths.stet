// Draws pigs' tracks over the holdup.
import shading { Vec2, srgb, vec2 }
import ./band { Spot }
import ./canvas { Canvas }
import ./layout { Layout }
import ./lettering
import ./pen { Pen }
import ./room { Badge, Reach, Room }
import ./track { Leg, Point, Stall, Track }

// These are warm, where the holdup's colors are cool.
pub const moving = Pen { color: srgb(0xffa600), width: 3 }
pub const stalled = Pen { color: srgb(0xe4173e), width: 6 }
const outline = srgb(0x20140a)

// How far these marks extend, with their outlines.
const stall_reach = Reach { across: 5, down: 5 }
const cross_reach = Reach { across: 9, down: 9 }

// How far the middle of a pig's number is meant to be from its own stalls, in pixels.
const badge_clearance: F32 = 18

pub fn draw(edit canvas: Canvas, layout: Layout, tracks: [Track]) {
  paths = tracks.map(track => path(layout, track.start, track.legs))
  stalls = tracks.flat_map(track => track.stalls()).map(stall => stall_line(layout, stall))
  crosses = tracks.filter_map(track => {
    if track.ending == :no_flow { some(place(layout, track.end)) } else { none }
  })

  var free = Room(layout.plot())
  for stall in stalls {
    free.reserve(Spot.at(stall[0]), Spot.at(stall[1]), stall_reach)
  }

  for cross in crosses { free.reserve(Spot.at(cross), Spot.at(cross), cross_reach) }

  // Pigs tend to stall in the same places, so stalls go over every path.
  draw_outlined(edit canvas, moving, paths)
  draw_badges(edit canvas, layout, tracks, free)
  draw_outlined(edit canvas, stalled, stalls)
  draw_crosses(edit canvas, crosses)
}

fn stall_line(layout: Layout, stall: Stall) -> List<Vec2> {
  [place(layout, stall.from), place(layout, stall.to)]
}

fn path(layout: Layout, start: Point, legs: [Leg]) -> List<Vec2> {
  [place(layout, start)] + legs.map(leg => place(layout, leg.to))
}

// Numbers each pig, in a spot that's free unless the plot has no room left.
fn draw_badges(edit canvas: Canvas, layout: Layout, tracks: [Track], take free: Room) {
  // Each pig's number is further along than the last's, to spread out those on one path.
  badges = List.filled_by(tracks.size, i => Badge {
    wanted: Spot.at(badge_place(layout, tracks[i], F32(i + 1) / F32(tracks.size + 1))),
    stretch: stretch_for("{i + 1}"),
    path: path(layout, tracks[i].start, tracks[i].legs),
  })

  // Those that found no room go underneath, so that the others can still be read.
  spots = free.place(badges)
  for i, spot in spots {
    if spot is none { draw_badge(edit canvas, "{i + 1}", badges[i].wanted) }
  }

  for i, spot in spots {
    if spot is some(found) { draw_badge(edit canvas, "{i + 1}", found) }
  }
}

// A point that's part of the way along the pig's longest run between stalls. If no run is long
// enough, it's beside the path at part of the way through its time, where a stall won't cover it.
fn badge_place(layout: Layout, track: Track, share: F32) -> Vec2 {
  var longest = path(layout, track.start, [])
  for legs in track.legs.chunks_by(leg => leg.is_stalled) {
    run = path(layout, legs[0].from, legs)
    if extent(run) > extent(longest) { longest = run }
  }

  room = extent(longest) - 2 * badge_clearance
  if room > 0 {
    return pen.point_at_x(longest, longest[0].x + badge_clearance + room * share)
  }

  y = shading.mix(place(layout, track.start).y, place(layout, track.end).y, share)
  pen.point_at_y(path(layout, track.start, track.legs), y) + vec2(badge_clearance, 0)
}

fn extent(run: [Vec2]) -> F32 { run[run.size - 1].x - run[0].x }

fn draw_badge(edit canvas: Canvas, number: Str, middle: Spot) {
  (x, y) = (middle.x, middle.y)
  stretch = stretch_for(number)
  ends: List<Vec2> = [pen.middle_of(x - stretch, y), pen.middle_of(x + stretch, y)]
  draw_outlined(edit canvas, Pen { ..moving, width: 19 }, [ends])
  lettering.write(edit canvas, number, x, y, :middle, outline)
}

// A badge is a circle, which is stretched by this much each way for a longer number.
fn stretch_for(number: Str) -> Size { max(lettering.width_of(number) - 8, 0) / 2 }

fn place(layout: Layout, point: Point) -> Vec2 {
  claim never panics
  claim 0 <= result.x < F32(layout.width) and 0 <= result.y < F32(layout.height)
  claim layout.across.is_position_of(point.position, result.x)
  claim layout.down.is_position_of(point.time, result.y)

  vec2(layout.across.position_of(point.position), layout.down.position_of(point.time))
}

// The outline keeps a line clear against both ends of the ramp. Every outline goes under every
// core, or lines that are close together would black each other out.
pub fn draw_outlined(edit canvas: Canvas, core: Pen, lines: [List<Vec2>]) {
  for layer in [Pen { color: outline, width: core.width + 2.5 }, core] {
    for line in lines { layer.draw(edit canvas, line) }
  }
}

pub fn draw_crosses(edit canvas: Canvas, middles: [Vec2]) {
  draw_outlined(edit canvas, Pen { color: shading.white, width: 3 }, middles.map(cross_line))
}

fn cross_line(middle: Vec2) -> List<Vec2> {
  (falling, rising) = (vec2(6, 6), vec2(6, -6))
  [middle - falling, middle + falling, middle, middle - rising, middle + rising]
}
