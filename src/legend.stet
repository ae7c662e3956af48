// Explains the chart's colors and marks.
import ./axes
import ./canvas { Canvas, Rect }
import ./heat_map
import ./layout { Layout }
import ./lettering
import ./pen { Pen, middle_of }
import ./symbols
import ./track { Track }
import ./window_bars

pub fn draw(edit canvas: Canvas, layout: Layout, tracks: [Track], has_windows: Bool) {
  plot = layout.plot()
  draw_ramp(edit canvas, Rect { ..plot, left: plot.right() + 28, width: 18 })
  if tracks.is_empty() { return }

  // The entries are laid out from the right, in the gap above the plot.
  y = plot.top - 20
  var right = plot.right()
  if tracks.any(track => track.ending == :no_flow) {
    right = write_before(edit canvas, "no flow", right, y)
    symbols.draw_crosses(edit canvas, [middle_of(right - 8, y)])
    right -= 40
  }

  right = line_entry(edit canvas, "stalled", symbols.stalled, right, y)
  right = line_entry(edit canvas, "pig moving", symbols.moving, right, y)
  if has_windows { window_entry(edit canvas, plot.left, right, y) }
}

// The entry is shortened if it would pass `left`, as it can in a narrow picture with a wide margin.
fn window_entry(edit canvas: Canvas, left: Int, right: Int, y: Int) {
  has_room = right - lettering.width_of("clear launch") - 10 - window_bars.width >= left
  end = write_before(edit canvas, if has_room { "clear launch" } else { "clear" }, right, y)
  bar = Rect { left: end - window_bars.width, top: y - 7, width: window_bars.width, height: 15 }
  canvas.fill(bar, window_bars.color)
}

fn draw_ramp(edit canvas: Canvas, bar: Rect) {
  steps = bar.height - 1
  for step in 0..=steps {
    color = heat_map.color_of(F32(step) / F32(steps))
    canvas.fill(Rect { ..bar, top: bar.top + steps - step, height: 1 }, color)
  }

  axes.frame(edit canvas, bar)
  for fifths, text in ["0", "0.2", "0.4", "0.6", "0.8", "1"] {
    axes.mark_right(edit canvas, bar, bar.top + steps - steps * fifths / 5, text)
  }

  axes.label(edit canvas, "holdup", bar.left, bar.top - 20, :left)
}

// These return the x at which the next thing to the left can end.
fn line_entry(edit canvas: Canvas, text: Str, pen: Pen, right: Int, y: Int) -> Int {
  end = write_before(edit canvas, text, right, y)
  symbols.draw_outlined(edit canvas, pen, [[middle_of(end - 26, y), middle_of(end - 2, y)]])
  end - 50
}

fn write_before(edit canvas: Canvas, text: Str, right: Int, y: Int) -> Int {
  axes.label(edit canvas, text, right, y, :right)
  right - lettering.width_of(text) - 10
}
