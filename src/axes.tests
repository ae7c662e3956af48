import ./fixtures { second }
import ./pig { Pig }
import ./scenes { Extra, Scene, Stretch, at, hour_of, long_flows, long_line, one_climb }

test "the ticks line up with the plot" {
  scene = Scene(one_climb, hour_of([1, 2]), [])
  (picture, plot) = (scene.picture, scene.plot())
  (on, off) = (scene.pixel_of(at(500, 1200)), scene.pixel_of(at(510, 1230)))
  expect picture.at(on.0, plot.bottom() + 3) != shading.white
  expect picture.at(off.0, plot.bottom() + 3) == shading.white
  expect picture.at(plot.left - 3, on.1) != shading.white
  expect picture.at(plot.left - 3, off.1) == shading.white
}

test "the axes name their units, and each number is beside its value" {
  short = Scene(one_climb, hour_of([1, 2]), [])
  expect short.has_text("distance (m)", 310, 380, :middle)
  expect short.has_text("500", 200, 356, :middle)
  expect short.has_text("time (min)", 78, 121, :right) and short.has_text("20", 76, 207, :right)

  long = Scene(long_line, long_flows, [], holdup: 0)
  expect long.has_text("distance (km)", 310, 380, :middle)
  expect long.has_text("12", 200, 356, :middle)
  expect long.has_text("time (h)", 78, 121, :right) and long.has_text("4", 76, 207, :right)

  // The strip's 57 rows, from row 44, run from 185 m down to -65 m.
  expect long.has_text("100", 76, 63, :right) and long.has_text("0", 76, 86, :right)
}

// How many pixels around the picture's edge aren't blank, as they wouldn't be under a cut label.
fn ink_on_edge(picture: Canvas) -> Int {
  (right, bottom) = (picture.width - 1, picture.height - 1)
  var inked = 0
  for x in 0..=right {
    inked += [0, bottom].count(y => picture.at(x, y) != shading.white)
  }

  for y in 0..=bottom {
    inked += [0, right].count(x => picture.at(x, y) != shading.white)
  }

  inked
}

test "a long time label isn't cut off" {
  // Two seconds of a run that's 200 days old has labels such as 17280000.5.
  (first, last) = each((17_280_000, 17_280_002), (123_456_780, 123_456_900))
  scene = Scene("0,0\n10,0", [(first * second, 1000), (last * second, 1000)], [], holdup: 0)
  expect ink_on_edge(scene.picture) == 0
}

test "every label is whole, for any distances, elevations and times" (
  along: Stretch,
  up: Stretch,
  during: Stretch,
  wider: Extra,
  taller: Extra,
) {
  (distances, heights) = (along.ends(100_000_000_000), up.ends(200_000_000_000))
  highest = heights[0] + distances[1] - distances[0] + 1000  // Anything steeper is refused.
  points = List
    .filled_by(2, i => "{distances[i]}e-3,{min(heights[i], highest) - 100_000_000_000}e-3")
    .join("\n")
  [start, end] = during.ends(1_000_000_000_000_000)
  pigs = [Pig { launch: start }]
  scene = Scene(points, [(start, 0), (end, 0)], pigs, 640 + wider, 400 + taller, holdup: 0)
  expect ink_on_edge(scene.picture) == 0
}
