import shading { vec2 }

test "a spot is where it's wanted, or along the path, or beside it, or further off, or nowhere" {
  var room = Room(Rect { left: 0, top: 0, width: 140, height: 23 })
  badge = Badge { wanted: Spot { x: 11, y: 11 }, stretch: 0, path: [vec2(11, 11), vec2(39, 11)] }
  expect room.place(List.filled(7, badge)).map(spot => spot?.x) == [11, 34, 57, 80, 103, 126, none]
}
