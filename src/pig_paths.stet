// Draws pigs' tracks over the holdup.
import shading { Vec2, srgb, vec2 }
import ./canvas { Canvas }
import ./layout { Layout }
import ./lettering
import ./pen { Pen }
import ./track { Leg, Point, Track }

// These are warm, where the holdup's colors are cool.
pub const moving = Pen { color: srgb(0xffa600), width: 3 }
pub const stalled = Pen { color: srgb(0xe4173e), width: 6 }
const outline = srgb(0x20140a)

// How far the middle of a pig's number stays from a stall, in pixels.
const badge_clearance: F32 = 18

pub fn draw(edit canvas: Canvas, layout: Layout, tracks: [Track]) {
  for track in tracks {
    draw_outlined(edit canvas, moving, path(layout, track.start, track.legs))
  }

  for i, track in tracks {
    // Each pig's number is further along than the last's, so that those on one path don't collide.
    share = F32(i + 1) / F32(tracks.size + 1)
    draw_badge(edit canvas, i + 1, badge_place(layout, track, share))
  }

  // These go last, since pigs tend to stall in the same places, where one's path could hide
  // another's stall.
  for track in tracks {
    for stall in track.stalls() {
      draw_outlined(edit canvas, stalled, [place(layout, stall.from), place(layout, stall.to)])
    }

    if track.ending == :no_flow { draw_cross(edit canvas, place(layout, track.end)) }
  }
}

fn path(layout: Layout, start: Point, legs: [Leg]) -> List<Vec2> {
  [place(layout, start)] + legs.map(leg => place(layout, leg.to))
}

// A point that's part of the way along the pig's longest run between stalls. If the pig hardly
// moves, it's beside the path, where a stall won't cover it.
fn badge_place(layout: Layout, track: Track, share: F32) -> Vec2 {
  var longest = path(layout, track.start, [])
  for legs in track.legs.chunks_by(leg => leg.is_stalled) {
    run = path(layout, legs[0].from, legs)
    if extent(run) > extent(longest) { longest = run }
  }

  room = extent(longest) - 2 * badge_clearance
  if room > 0 {
    return pen.point_at_x(longest, longest[0].x + badge_clearance + room * share)
  }

  (start, end) = (place(layout, track.start), place(layout, track.end))
  vec2(end.x + badge_clearance, shading.mix(start.y, end.y, share))
}

fn extent(run: [Vec2]) -> F32 { run[run.size - 1].x - run[0].x }

fn draw_badge(edit canvas: Canvas, number: Int, near: Vec2) {
  (x, y) = (near.x.to_int_clamped(), near.y.to_int_clamped())
  text = "{number}"
  stretch = max(lettering.width_of(text) - 8, 0) / 2
  ends = [pen.middle_of(x - stretch, y), pen.middle_of(x + stretch, y)]
  draw_outlined(edit canvas, Pen { ..moving, width: 19 }, ends)
  lettering.write(edit canvas, text, x, y, :middle, outline)
}

fn place(layout: Layout, point: Point) -> Vec2 {
  claim never panics
  claim 0 <= result.x < F32(layout.width) and 0 <= result.y < F32(layout.height)
  claim layout.across.is_position_of(point.position, result.x)
  claim layout.down.is_position_of(point.time, result.y)

  vec2(layout.across.position_of(point.position), layout.down.position_of(point.time))
}

// The outline keeps a line clear against both ends of the ramp.
pub fn draw_outlined(edit canvas: Canvas, core: Pen, points: [Vec2]) {
  Pen { color: outline, width: core.width + 2.5 }.draw(edit canvas, points)
  core.draw(edit canvas, points)
}

pub fn draw_cross(edit canvas: Canvas, middle: Vec2) {
  (falling, rising) = (vec2(6, 6), vec2(6, -6))
  strokes = [middle - falling, middle + falling, middle, middle - rising, middle + rising]
  draw_outlined(edit canvas, Pen { color: shading.white, width: 3 }, strokes)
}
