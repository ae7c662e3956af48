// Draws smooth lines. A point is measured in pixels from the picture's top left corner, so the
// middle of the first pixel is (0.5, 0.5).
import shading { Rgb, Vec2, saturate, vec2 }
import ./canvas { Canvas }

pub data Pen { color: Rgb, width: F32 }

// A long line is drawn in pieces of this many pixels, to visit only the pixels that are near it.
const piece_length: F32 = 8

// Joins the points, with round ends. A single point makes a dot.
pub fn Pen.draw(self, edit canvas: Canvas, points: [Vec2]) {
  // Each pixel is blended once, or the line's edges would be darker at each joint.
  var coverage = Map<(Int, Int), F32>()
  var from = points.first() else return
  for i, to in points {
    length = (to - from).length()
    if length < 0.5 and i < points.size - 1 { continue }
    pieces = (length / piece_length).to_int_clamped() + 1
    for n in 0..pieces {
      @cover(
        edit coverage,
        from.mix(to, F32(n) / F32(pieces)),
        from.mix(to, F32(n + 1) / F32(pieces)),
      )
    }

    from = to
  }

  for (x, y), share in coverage {
    if canvas.has(x, y) { canvas.set(x, y, canvas.at(x, y).mix(@color, share)) }
  }
}

fn Pen.cover(self, edit coverage: Map<(Int, Int), F32>, from: Vec2, to: Vec2) {
  reach = @width / 2 + 0.5
  (low, high) = (from.min(to) - vec2(reach, reach), from.max(to) + vec2(reach, reach))
  for y in low.y.to_int_clamped()..=high.y.to_int_clamped() {
    for x in low.x.to_int_clamped()..=high.x.to_int_clamped() {
      share = saturate(reach - distance_to_line(middle_of(x, y), from, to))
      if share == 0 { continue }
      edit most = coverage.get_or_insert((x, y), 0)
      most = max(most, share)
    }
  }
}

pub fn middle_of(x: Int, y: Int) -> Vec2 { vec2(F32(x) + 0.5, F32(y) + 0.5) }

// Where a path that runs from left to right reaches x, or the end that's nearer if it doesn't.
pub fn point_at_x(path: [Vec2], x: F32) -> Vec2 { point_at(path, x, point => point.x) }

// The same for y, on a path that runs downward.
pub fn point_at_y(path: [Vec2], y: F32) -> Vec2 { point_at(path, y, point => point.y) }

fn point_at(path: [Vec2], goal: F32, progress: fn(Vec2) -> F32) -> Vec2 {
  require not path.is_empty()

  after = path.partition_point(point => progress(point) < goal)
  if after == 0 { return path[0] }
  if after == path.size { return path[after - 1] }
  (from, to) = (path[after - 1], path[after])
  from.mix(to, (goal - progress(from)) / (progress(to) - progress(from)))
}

fn distance_to_line(point: Vec2, from: Vec2, to: Vec2) -> F32 {
  line = to - from
  along = if from == to { 0 } else { saturate((point - from).dot(line) / line.length_squared()) }
  (point - from.mix(to, along)).length()
}
