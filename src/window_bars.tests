import ./lettering
import ./pig { Pig }
import ./scenes { Scene, Stretch, hour, minute }
import ./units { Time, Velocity }

const level = "0,0\n2000,0"

// A flow that stops halfway from `start` to `end`.
fn stopping(start: Time, end: Time) -> List<(Time, Velocity)> { [(start, 2000), (end, 0)] }

// One pig is launched as that flow starts and one as it stops, which is a cross at the inlet.
fn two_pigs(start: Time, end: Time) -> List<Pig> {
  [Pig { launch: start }, Pig { launch: (start + end + 1) / 2 }]
}

fn window_of(opens: Int, closes: Int) -> Window { Window { first: 0, last: 0, opens, closes } }

fn bar_rows(picture: Canvas) -> List<Int> {
  List.filled_by(400, y => y).filter(y => [79, 80, 81, 82, 83].all(x => picture.at(x, y) == color))
}

test "each window is marked beside its times, even one of a single launch by a cross" {
  windows =
    [(0, 0), (10, 11), (30, 30), (60, 60)].map(((a, b)) => window_of(a * minute, b * minute))
  scene = Scene(level, stopping(0, hour), two_pigs(0, hour), windows: windows)

  // The plot's 199 rows, from row 141, are an hour.
  expect bar_rows(scene.picture)
    == [140, 141, 142, 174, 175, 176, 177, 239, 240, 241, 338, 339, 340]
}

test "the legend explains a window's mark, if there is one" {
  (flows, pigs) = (stopping(0, hour), two_pigs(0, hour))
  marked = Scene(level, flows, pigs, windows: [window_of(0, 0)])
  expect marked.has_text("clear launch", 197, 121, :right)
  expect marked.picture.at(197 - lettering.width_of("clear launch") - 13, 121) == color
  expect not Scene(level, flows, pigs).has_text("clear launch", 197, 121, :right)
}

// How many pixels differ where the plain picture isn't blank.
fn covered(plain: Canvas, marked: Canvas) -> Int {
  var count = 0
  for y in 0..plain.height {
    for x in 0..plain.width {
      if plain.at(x, y) != shading.white and plain.at(x, y) != marked.at(x, y) { count += 1 }
    }
  }

  count
}

test "a window's mark and its legend hide no holdup, tick or label" (during: Stretch) {
  longest_labels = [999_999_999_999_990, 999_999_999_999_999]
  [start, end] = each(during.ends(1_000_000_000_000_000), longest_labels)
  (flows, pigs) = (stopping(start, end), two_pigs(start, end))

  // The windows keep away from the cross at the inlet, whose tips they may cover.
  length = end - start
  windows = [window_of(start, start + length * 2 / 5), window_of(end - length / 5, end)]
  marked = Scene(level, flows, pigs, windows: windows)
  expect covered(Scene(level, flows, pigs).picture, marked.picture) == 0

  // In a simulation of one microsecond there's no cross, so the legend has one entry less.
  right = if length > 1 { 197 } else { 297 }
  expect ["clear launch", "clear"].any(text => marked.has_text(text, right, 121, :right))
}
