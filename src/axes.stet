// Draws the frames, ticks and labels around the parts of the chart.
import shading { srgb }
import ./canvas { Canvas, Rect }
import ./layout { Layout }
import ./lettering { Anchor }
import ./ticks

const ink = srgb(0x1c2430)
const tick_length = 5

// The least number of pixels from one tick to the next.
const spacing_across = 100
const spacing_down = 40

pub fn draw(edit canvas: Canvas, layout: Layout) {
  plot = layout.plot()
  frame(edit canvas, plot)

  length_unit = ticks.distance_unit(layout.across.span)
  for tick in ticks.choose(layout.across.span, length_unit, plot.width / spacing_across) {
    x = layout.across.pixel_of(tick.value)
    canvas.fill(Rect { left: x, top: plot.bottom(), width: 1, height: tick_length }, ink)
    label(edit canvas, tick.label, x, plot.bottom() + 16, :middle)
  }

  middle = plot.left + plot.width / 2
  label(edit canvas, "distance ({length_unit.symbol})", middle, plot.bottom() + 40, :middle)

  time_unit = ticks.time_unit(layout.down.span)
  for tick in ticks.choose(layout.down.span, time_unit, plot.height / spacing_down) {
    mark_left(edit canvas, plot, layout.down.pixel_of(tick.value), tick.label)
  }

  label(edit canvas, "time ({time_unit.symbol})", plot.left - 12, plot.top - 20, :right)
}

// The frame goes just outside the area, so that it hides no data.
pub fn frame(edit canvas: Canvas, area: Rect) {
  across = Rect { left: area.left - 1, top: area.top - 1, width: area.width + 2, height: 1 }
  down = Rect { ..area, left: area.left - 1, width: 1 }
  for side in [
    across,
    Rect { ..across, top: area.bottom() },
    down,
    Rect { ..down, left: area.right() },
  ] {
    canvas.fill(side, ink)
  }
}

pub fn mark_left(edit canvas: Canvas, area: Rect, y: Int, text: Str) {
  canvas.fill(Rect { left: area.left - tick_length, top: y, width: tick_length, height: 1 }, ink)
  label(edit canvas, text, area.left - 14, y, :right)
}

pub fn mark_right(edit canvas: Canvas, area: Rect, y: Int, text: Str) {
  canvas.fill(Rect { left: area.right(), top: y, width: tick_length, height: 1 }, ink)
  label(edit canvas, text, area.right() + 10, y, :left)
}

// A number that lost a digit at the picture's edge would read as another, so all of it has to fit.
pub fn label(edit canvas: Canvas, text: Str, x: Int, y: Int, anchor: Anchor) {
  require lettering.has_glyphs(text)
  require 0 < lettering.left_of(text, x, anchor) < canvas.width - 1 - lettering.width_of(text)

  lettering.write(edit canvas, text, x, y, anchor, ink)
}
