// Puts the whole picture together.
import shading
import ./axes
import ./canvas { Canvas }
import ./heat_map
import ./layout { Height, Layout, Span, Width }
import ./legend
import ./pig_paths
import ./profile { Profile }
import ./simulation { Grid }
import ./terrain
import ./track { Track }

pub fn draw(line: Profile, grid: Grid, tracks: [Track], width: Width, height: Height) -> Canvas {
  distances = Span { low: line.start(), high: line.end() }
  times = Span { low: grid.times.first(), high: grid.times.last() }

  // The ticks on the left only depend on heights, so a wider margin doesn't change them.
  usual = Layout(width, height, distances, times)
  margin = axes.margin_for(axes.time_ticks(usual) + terrain.elevation_ticks(usual, line))
  page = Layout(width, height, distances, times, margin)

  var picture = Canvas(width, height, shading.white)
  heat_map.paint(edit picture, page, grid)
  axes.draw(edit picture, page)
  terrain.draw(edit picture, page, line, tracks)
  legend.draw(edit picture, page, tracks)
  pig_paths.draw(edit picture, page, tracks)
  picture
}
