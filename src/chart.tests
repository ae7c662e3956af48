// These are about the picture as a whole. Each of its parts has tests of its own.
import ./pig { Pig }
import ./scenes { Extra, Flow, Launch, Scene, hour_of, one_climb }

test "any pig can be drawn, in a picture of any shape" (
  launch: Launch,
  slip: pig.Slip,
  drive: pig.Drive,
  later_flow: Flow,
  wider: Extra,
  taller: Extra,
) {
  pigs = [Pig { launch, slip, drive }]
  scene = Scene(one_climb, hour_of([1, later_flow]), pigs, 640 + wider, 400 + taller)
  expect scene.picture.width == 640 + wider and scene.picture.height == 400 + taller
}

test "no frame, label or legend hides any holdup" {
  (width, height) = each((640, 400), (901, 400), (640, 703))
  scene = Scene(one_climb, hour_of([1, 2]), [], width, height)
  (plot, half) = (scene.plot(), heat_map.color_of(0.5))
  var hidden = 0
  for y in plot.top..plot.bottom() {
    for x in plot.left..plot.right() {
      if scene.picture.at(x, y) != half { hidden += 1 }
    }
  }

  expect hidden == 0
}
