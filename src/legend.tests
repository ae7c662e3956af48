import ./pig { Pig }
import ./scenes { Scene, hour, hour_of, long_flows, long_line, one_climb, packed }

test "the color bar runs from none at the bottom to full at the top" {
  scene = Scene(one_climb, hour_of([1, 2]), [])
  plot = scene.plot()
  expect scene.picture.at(plot.right() + 35, plot.top) == heat_map.color_of(1)
  expect scene.picture.at(plot.right() + 35, plot.bottom() - 1) == heat_map.color_of(0)
}

test "the color bar's numbers are beside their colors" {
  scene = Scene(one_climb, hour_of([1, 2]), [])
  (text, y, holdup) = each(("0", 339, F32(0)), ("0.4", 260, F32(79) / 198), ("1", 141, F32(1)))
  expect scene.has_text(text, 586, y, :left)
  expect scene.picture.at(565, y) == heat_map.color_of(holdup)
}

test "the legend has the paths' colors" {
  scene = Scene(long_line, long_flows, [Pig { launch: 2 * hour }], holdup: 0)
  expect scene.has_text("stalled", 530, 121, :right)
  stalled_end = 530 - lettering.width_of("stalled") - 10
  expect packed(scene.picture.at(stalled_end - 14, 121)) == packed(symbols.stalled.color)
  expect scene.has_text("pig moving", stalled_end - 50, 121, :right)
  moving_end = stalled_end - 50 - lettering.width_of("pig moving") - 10
  expect packed(scene.picture.at(moving_end - 14, 121)) == packed(symbols.moving.color)
}
