import ./layout { Span }
import ./simulation { Sample }

// Paints a grid whose samples are evenly spread over the plot.
fn painted(rows: Int, columns: Int, holdup: fn(Int, Int) -> F64) -> (Canvas, Layout) {
  grid = Grid.new(List.filled_by(rows * columns, i => Sample {
    time: i / columns * 1000,
    distance: i % columns * 1000,
    holdup: holdup(i / columns, i % columns),
    velocity: 0,
  }))

  distances = Span { low: 0, high: grid.distances.last() }
  small = Layout(640, 400, distances, Span { low: 0, high: grid.times.last() })
  var picture = Canvas(640, 400, shading.white)
  paint(edit picture, small, grid)
  (picture, small)
}

fn packed(color: Rgb) -> u32 { color.opaque().to_packed() }

fn shown(picture: Canvas, small: Layout, distance: Int, time: Int) -> u32 {
  packed(picture.at(small.across.pixel_of(distance), small.down.pixel_of(time)))
}

test "wetter is always darker" {
  percent = each(0..100)
  (drier, wetter) = (color_of(F32(percent) / 100), color_of(F32(percent + 1) / 100))
  expect wetter.r < drier.r and wetter.g < drier.g
}

test "distance runs across and time down, and holdup is held between none and full" {
  (picture, small) = painted(2, 2, (row, column) => [[-0.2, 0.25], [0.5, 1e30]][row][column])
  expect shown(picture, small, 0, 0) == packed(srgb(0xfbf8e6))
  expect shown(picture, small, 1000, 0) == packed(color_of(0.25))
  expect shown(picture, small, 0, 1000) == packed(color_of(0.5))
  expect shown(picture, small, 1000, 1000) == packed(srgb(0x0b1747))
}

test "holdup is interpolated between samples" {
  (picture, small) = painted(2, 2, (_, column) => F64(column))
  plot = small.plot()
  expect packed(picture.at(plot.left + 110, plot.top + 50)) == packed(color_of(110.5 / 440))
}

test "a slug that's smaller than a pixel still shows" {
  at = each(0, 1, 777, 778, 1999)
  (wide, across) = painted(2, 2000, (row, column) => if row == 1 and column == at { 1 } else { 0 })
  expect shown(wide, across, at * 1000, 1000) == packed(color_of(1))
  (tall, down) = painted(2000, 2, (row, column) => if row == at and column == 1 { 1 } else { 0 })
  expect shown(tall, down, 1000, at * 1000) == packed(color_of(1))
}
