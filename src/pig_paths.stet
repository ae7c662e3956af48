// Draws pigs' tracks over the holdup.
import shading { Vec2, srgb, vec2 }
import ./canvas { Canvas }
import ./layout { Layout }
import ./pen { Pen }
import ./track { Point, Track }

// These are warm, where the holdup's colors are cool.
pub const moving = Pen { color: srgb(0xffa600), width: 3 }
pub const stalled = Pen { color: srgb(0xe4173e), width: 6 }

pub fn draw(edit canvas: Canvas, layout: Layout, tracks: [Track]) {
  for track in tracks {
    path = [place(layout, track.start)] + track.legs.map(leg => place(layout, leg.to))
    draw_outlined(edit canvas, moving, path)
  }

  // These go last, since pigs tend to stall in the same places, where one's path could hide
  // another's stall.
  for track in tracks {
    for stall in track.stalls() {
      draw_outlined(edit canvas, stalled, [place(layout, stall.from), place(layout, stall.to)])
    }

    if track.ending == :no_flow { draw_cross(edit canvas, place(layout, track.end)) }
  }
}

fn place(layout: Layout, point: Point) -> Vec2 {
  vec2(layout.across.position_of(point.position), layout.down.position_of(point.time))
}

// The outline keeps a line clear against both ends of the ramp.
pub fn draw_outlined(edit canvas: Canvas, pen: Pen, points: [Vec2]) {
  Pen { color: srgb(0x20140a), width: pen.width + 2.5 }.draw(edit canvas, points)
  pen.draw(edit canvas, points)
}

pub fn draw_cross(edit canvas: Canvas, middle: Vec2) {
  (falling, rising) = (vec2(6, 6), vec2(6, -6))
  strokes = [middle - falling, middle + falling, middle, middle - rising, middle + rising]
  draw_outlined(edit canvas, Pen { color: shading.white, width: 3 }, strokes)
}
