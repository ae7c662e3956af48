import ./fixtures { second }
import ./heat_map
import ./pig { Pig }
import ./scenes {
  Fleet, Flow, Launch, Scene, at, find_number, hour, hour_of, is_color, one_climb, packed, surging,
  two_climbs,
}
import ./symbols { moving, stalled }

test "a pig's path and its stall are drawn over the holdup" {
  scene = Scene(one_climb, hour_of([1, 2]), [Pig { launch: 0, slip: 0 }])
  expect packed(scene.color_at(at(250, 250))) == packed(moving.color)
  expect packed(scene.color_at(at(1000, 1400))) == packed(stalled.color)
  expect packed(scene.color_at(at(1500, 2050))) == packed(moving.color)
  expect packed(scene.color_at(at(500, 2050))) == packed(heat_map.color_of(0.5))
}

test "a cross marks where a pig loses its flow" {
  scene = Scene(one_climb, hour_of([1, 0]), [Pig { launch: 1300 * second, slip: 0 }])
  expect packed(scene.color_at(at(500, 1800))) == packed(shading.white)
  expect packed(scene.color_at(at(500, 2500))) == packed(heat_map.color_of(0.5))
}

test "a pig that's launched as the simulation ends is a dot, with no cross" {
  scene = Scene(one_climb, hour_of([1, 2]), [Pig { launch: hour }])
  expect packed(scene.color_at(at(0, 3600))) == packed(moving.color)
}

test "paths that run close together keep their color" {
  pigs = List.filled_by(4, i => Pig { launch: i * 36 * second, slip: 0, drive: 1000 })
  scene = Scene(one_climb, hour_of([1, 1]), pigs)
  expect packed(scene.color_at(at(100, 100 + each(0, 36, 72, 108)))) == packed(moving.color)
}

test "a pig that stalls with every surge of the flow is drawn in red" {
  scene = Scene(one_climb, surging([1000, 2000], 5 * second, hour), [Pig { launch: 0 }])
  expect scene.stalls().size > 100
  expect scene.stalls().count(stall => not is_color(scene.color_at(stall.from), stalled.color)) == 0
}

test "the plot is only red where a pig stalls" (flows: [Flow; 7], second_launch: Launch) {
  pigs = [Pig { launch: 0 }, Pig { launch: second_launch, slip: 4000 }]
  scene = Scene(two_climbs, hour_of(flows), pigs)
  (plot, stalls) = (scene.plot(), scene.around_stalls(3))
  var strays = 0
  for y in plot.top..plot.bottom() {
    for x in plot.left..plot.right() {
      is_red = is_color(scene.picture.at(x, y), stalled.color)
      if is_red and not stalls.any(area => area.has(x, y)) { strays += 1 }
    }
  }

  expect strays == 0
}

fn ends_and_middle(from: Point, to: Point) -> [Point; 3] {
  middle = Point { time: (from.time + to.time) / 2, position: (from.position + to.position) / 2 }
  [from, middle, to]
}

// A cross may cover a stall, and anything may cover a path. But no mark hides one of its own kind.
test "every cross, stall and path has its color" (flows: [Flow; 7], fleet: Fleet) {
  scene = Scene(two_climbs, hour_of(flows), fleet.map(entrant => entrant.pig()))
  for cross in scene.crosses() { expect is_color(scene.color_at(cross), shading.white) }

  crosses = scene.around_crosses(10)
  for stall in scene.stalls() {
    for point in ends_and_middle(stall.from, stall.to) {
      (x, y) = scene.pixel_of(point)
      if crosses.any(area => area.has(x, y)) { continue }
      expect is_color(scene.color_at(point), stalled.color)
    }
  }

  marks = crosses + scene.around_stalls(5)
  numbers = List.filled_by(fleet.size, i => find_number(scene.picture, i + 1) else panic("hidden"))
  for leg in scene.tracks.flat_map(followed => followed.legs) {
    for point in ends_and_middle(leg.from, leg.to) {
      (x, y) = scene.pixel_of(point)
      if marks.any(area => area.has(x, y))
          or numbers.any(number => (number.0 - x).abs() <= 15 and (number.1 - y).abs() <= 11) {
        continue
      }

      expect is_color(scene.color_at(point), moving.color)
    }
  }
}
