// The symbols for a pig's path, stall, cross and number. Their sizes are worked out from the pens
// that draw them, so a wider pen gets more room.
import shading { Vec2, srgb, vec2 }
import ./band { Spot }
import ./canvas { Canvas }
import ./lettering
import ./pen { Pen }

// These are warm, where the holdup's colors are cool.
pub const moving = Pen { color: srgb(0xffa600), width: 3 }
pub const stalled = Pen { color: srgb(0xe4173e), width: 6 }
const cross_pen = Pen { color: shading.white, width: 3 }
const badge_pen = Pen { ..moving, width: 19 }
const outline = srgb(0x20140a)

// Pixels from a cross's middle to its tips, both across and down.
const cross_arm = 6

// How many pixels each symbol extends from its line or its middle, with its outline.
pub const path_reach = reach_of(moving)
pub const stall_reach = reach_of(stalled)
pub const cross_reach = cross_arm + reach_of(cross_pen)
pub const badge_radius = reach_of(badge_pen)

fn outline_of(core: Pen) -> Pen { Pen { color: outline, width: core.width + 2.5 } }

fn reach_of(core: Pen) -> Int {
  (outline_of(core).width / 2).ceil().to_int() else panic("a pen's width is finite")
}

// The outline keeps a line clear against both ends of the ramp. Every outline goes under every
// core, or lines that are close together would black each other out.
pub fn draw_outlined(edit canvas: Canvas, core: Pen, lines: [List<Vec2>]) {
  for layer in [outline_of(core), core] {
    for line in lines { layer.draw(edit canvas, line) }
  }
}

pub fn draw_crosses(edit canvas: Canvas, middles: [Vec2]) {
  draw_outlined(edit canvas, cross_pen, middles.map(cross_line))
}

fn cross_line(middle: Vec2) -> List<Vec2> {
  arm = F32(cross_arm)
  (falling, rising) = (vec2(arm, arm), vec2(arm, -arm))
  [middle - falling, middle + falling, middle, middle - rising, middle + rising]
}

pub fn draw_badge(edit canvas: Canvas, number: Str, middle: Spot) {
  (x, y) = (middle.x, middle.y)
  stretch = stretch_for(number)
  ends: List<Vec2> = [pen.middle_of(x - stretch, y), pen.middle_of(x + stretch, y)]
  draw_outlined(edit canvas, badge_pen, [ends])
  lettering.write(edit canvas, number, x, y, :middle, outline)
}

// A badge is a circle, which is stretched by this much each way for a longer number.
pub fn stretch_for(number: Str) -> Size { max(lettering.width_of(number) - 8, 0) / 2 }
