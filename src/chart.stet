// Puts the whole picture together.
import shading
import ./axes
import ./canvas { Canvas }
import ./heat_map
import ./layout { Height, Layout, Span, Width }
import ./legend
import ./pig_paths
import ./profile { Profile }
import ./simulation { Grid }
import ./terrain
import ./track { Track }
import ./window { Window }
import ./window_bars

pub fn draw(
  line: Profile,
  grid: Grid,
  tracks: [Track],
  width: Width,
  height: Height,
  windows: [Window] = [],
) -> Canvas {
  distances = Span { low: line.start(), high: line.end() }
  times = Span { low: grid.times.first(), high: grid.times.last() }

  // The ticks on the left only depend on heights, so a wider margin doesn't change them.
  usual = Layout(width, height, distances, times)
  margin = axes.margin_for(axes.time_ticks(usual) + terrain.elevation_ticks(usual, line))
  page = Layout(width, height, distances, times, margin)

  var picture = Canvas(width, height, shading.white)
  heat_map.paint(edit picture, page, grid)
  axes.draw(edit picture, page)
  terrain.draw(edit picture, page, line, tracks)
  legend.draw(edit picture, page, tracks, not windows.is_empty())
  pig_paths.draw(edit picture, page, tracks)

  // These go last, or a cross at the inlet could cover a short one.
  window_bars.draw(edit picture, page, windows)
  picture
}
