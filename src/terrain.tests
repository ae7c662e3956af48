import ./pig { Pig }
import ./scenes { Scene, at, hour, hour_of, long_flows, long_line, one_climb, packed }

// The rows of the elevation strip that are red at a distance. It has 57, from row 44.
fn red_rows(scene: Scene, metres: Int) -> List<Int> {
  (x, _) = scene.pixel_of(at(metres, 0))
  List
    .filled_by(57, y => 44 + y)
    .filter(y => packed(scene.picture.at(x, y)) == packed(symbols.stalled.color))
}

test "the profile is the right way up, and shows the climbs that stall a pig" {
  weak = Scene(one_climb, hour_of([1, 2]), [Pig { launch: 0 }])
  expect red_rows(weak, 500) == []
  expect red_rows(weak, 1900)[0] < red_rows(weak, 1100)[0]
  strong = Scene(one_climb, hour_of([1, 2]), [Pig { launch: 0, drive: 1000 }])
  expect red_rows(strong, 1500) == []
}

test "only the climb that stalls a pig is red" {
  scene = Scene(long_line, long_flows, [Pig { launch: 2 * hour }], holdup: 0)
  expect [11_920, 12_080, 13_920, 14_080].map(metres => red_rows(scene, metres).is_empty())
    == [true, false, false, true]
}
