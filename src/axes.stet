// Draws the frames, ticks and labels around the parts of the chart.
import shading { srgb }
import ./canvas { Canvas, Rect }
import ./layout { Layout, LeftMargin, usual_left_margin }
import ./lettering { Anchor }
import ./ticks { Tick }

const ink = srgb(0x1c2430)
const tick_length = 5
const left_label_gap = 14

// The least number of pixels from one tick to the next.
const spacing_across = 100
const spacing_down = 40

pub fn draw(edit canvas: Canvas, layout: Layout) {
  plot = layout.plot()
  frame(edit canvas, plot)

  length_unit = ticks.distance_unit(layout.across.span)
  for tick in ticks.choose(layout.across.span, length_unit, plot.width / spacing_across) {
    x = layout.across.pixel_of(tick.value)
    canvas.fill(Rect { left: x, top: plot.bottom(), width: 1, height: tick_length }, ink)
    label(edit canvas, tick.label, x, plot.bottom() + 16, :middle)
  }

  middle = plot.left + plot.width / 2
  label(edit canvas, "distance ({length_unit.symbol})", middle, plot.bottom() + 40, :middle)

  for tick in time_ticks(layout) {
    mark_left(edit canvas, plot, layout.down.pixel_of(tick.value), tick.label)
  }

  time_unit = ticks.time_unit(layout.down.span)
  label(edit canvas, "time ({time_unit.symbol})", plot.left - 12, plot.top - 20, :right)
}

pub fn time_ticks(layout: Layout) -> List<Tick> {
  span = layout.down.span
  ticks.choose(span, ticks.time_unit(span), layout.down.pixels / spacing_down)
}

// The margin that `mark_left` needs for these ticks.
pub fn margin_for(marks: [Tick]) -> LeftMargin {
  var margin = usual_left_margin
  for tick in marks {
    margin = max(margin, 4 + lettering.width_of(tick.label) + left_label_gap)
  }

  margin
}

// The frame goes just outside the area, so that it hides no data.
pub fn frame(edit canvas: Canvas, area: Rect) {
  across = Rect { left: area.left - 1, top: area.top - 1, width: area.width + 2, height: 1 }
  down = Rect { ..area, left: area.left - 1, width: 1 }
  for side in [
    across,
    Rect { ..across, top: area.bottom() },
    down,
    Rect { ..down, left: area.right() },
  ] {
    canvas.fill(side, ink)
  }
}

pub fn mark_left(edit canvas: Canvas, area: Rect, y: Int, text: Str) {
  canvas.fill(Rect { left: area.left - tick_length, top: y, width: tick_length, height: 1 }, ink)
  label(edit canvas, text, area.left - left_label_gap, y, :right)
}

pub fn mark_right(edit canvas: Canvas, area: Rect, y: Int, text: Str) {
  canvas.fill(Rect { left: area.right(), top: y, width: tick_length, height: 1 }, ink)
  label(edit canvas, text, area.right() + 10, y, :left)
}

// A number that lost a digit at the picture's edge would read as another, so all of it has to fit.
// allow(slow-guard): drawing the label goes through its few characters anyway.
pub fn label(edit canvas: Canvas, text: Str, x: Int, y: Int, anchor: Anchor) {
  require lettering.has_glyphs(text)
  require 0 < lettering.left_of(text, x, anchor) < canvas.width - 1 - lettering.width_of(text)

  lettering.write(edit canvas, text, x, y, anchor, ink)
}
