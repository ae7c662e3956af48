// Draws the line's elevation above the plot, so that liquid and stalls can be matched to its dips
// and climbs.
import shading { Vec2, srgb, vec2 }
import ./axes
import ./canvas { Canvas, Rect }
import ./layout { Layout, Scale, Span }
import ./pen { Pen }
import ./profile { Profile, Station }
import ./symbols
import ./ticks { Tick }
import ./track { Track }
import ./units

const ground = srgb(0xe9e3d6)
const pipe = Pen { color: srgb(0x3a4250), width: 2.5 }

pub fn draw(edit canvas: Canvas, layout: Layout, line: Profile, tracks: [Track]) {
  area = layout.strip()
  elevations = elevation_span(line)

  // Pixels count downward, so the scale is of depth, which is minus the elevation.
  span = Span { low: -elevations.high, high: -elevations.low }
  depths = Scale { span, first_pixel: area.top, pixels: area.height }
  points = line.stations.map(station => place(layout.across, depths, station))
  fill_below(edit canvas, area, points)
  axes.frame(edit canvas, area)
  pipe.draw(edit canvas, points)

  for segment in stalling_segments(tracks) {
    Pen { ..symbols.stalled, width: 4 }.draw(edit canvas, points[segment..segment + 2])
  }

  for tick in elevation_ticks(layout, line) {
    axes.mark_left(edit canvas, area, depths.pixel_of(-tick.value), tick.label)
  }

  axes.label(edit canvas, "elevation (m)", 16, area.top - 20, :left)
}

pub fn elevation_ticks(layout: Layout, line: Profile) -> List<Tick> {
  ticks.choose(elevation_span(line), :metre, max(layout.strip().height / 24, 3))
}

// This leaves a margin above and below the pipe, even if it's level.
fn elevation_span(line: Profile) -> Span {
  var low = line.stations[0].elevation, high = low
  for station in line.stations {
    low = min(low, station.elevation)
    high = max(high, station.elevation)
  }

  margin = max((high - low) / 8, units.mm_per_metre)
  Span { low: low - margin, high: high + margin }
}

fn place(across: Scale, depths: Scale, station: Station) -> Vec2 {
  vec2(across.position_of(station.distance), depths.position_of(-station.elevation))
}

fn fill_below(edit canvas: Canvas, area: Rect, points: [Vec2]) {
  for x in area.left..area.right() {
    top = pen.point_at_x(points, F32(x) + 0.5).y.to_int_clamped(area.top, area.bottom())
    for y in top..area.bottom() { canvas.set(x, y, ground) }
  }
}

fn stalling_segments(tracks: [Track]) -> Set<Size> {
  claim every segment: Size {
    result.has(segment)
      == tracks.any(track => track.legs.any(leg => leg.is_stalled and leg.place.segment == segment))
  }

  var segments = Set<Size>()
  for track in tracks {
    for leg in track.legs {
      if leg.is_stalled { segments.add(leg.place.segment) }
    }
  }

  segments
}
