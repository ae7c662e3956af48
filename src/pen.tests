// Draws in black on white, and returns how much ink each pixel of column x has.
fn ink(width: F32, points: [Vec2], x: Int) -> List<F32> {
  var picture = Canvas(40, 5, shading.white)
  Pen { color: shading.black, width }.draw(edit picture, points)
  List.filled_by(5, y => 1 - picture.at(x, y).r)
}

test "a line has soft edges, which are the same at a joint" {
  points = [middle_of(0, 2), middle_of(20, 2), middle_of(39, 2)]
  expect ink(2, points, each(0, 10, 20, 39)) == [0, 0.5, 1, 0.5, 0]
}

test "one point makes a dot, and none makes nothing" {
  expect ink(1, [middle_of(3, 1)], 3) == [0, 1, 0, 0, 0]
  expect ink(1, [], 3) == [0, 0, 0, 0, 0]
}

test "a line may run off the picture" {
  expect ink(1, [middle_of(3, -20), middle_of(3, 20)], 3) == [1, 1, 1, 1, 1]
}

test "a path is followed to an x or a y" {
  path = [vec2(1, 1), vec2(3, 5), vec2(3, 9), vec2(4, 9)]
  expect [0, 2, 3, 7].map(x => point_at_x(path, F32(x))) == [path[0], vec2(2, 3), path[1], path[3]]
  expect [0, 3, 9, 12].map(y => point_at_y(path, F32(y))) == [path[0], vec2(2, 3), path[2], path[3]]
}
