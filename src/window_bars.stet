// Marks the windows of clear launches, between the time axis's ticks and their numbers.
import shading { srgb }
import ./canvas { Canvas, Rect }
import ./layout { Layout }
import ./window { Window }

pub const color = srgb(0x12a150)
pub const width = 5

// How far left of the plot a bar begins.
const offset = 11

pub fn draw(edit canvas: Canvas, layout: Layout, windows: [Window]) {
  left = layout.plot().left - offset
  for found in windows {
    (top, bottom) = (layout.down.pixel_of(found.opens), layout.down.pixel_of(found.closes))

    // A row or two would be too thin to notice.
    extra = if bottom - top < 2 { 1 } else { 0 }
    canvas.fill(Rect { left, top: top - extra, width, height: bottom - top + 1 + 2 * extra }, color)
  }
}
