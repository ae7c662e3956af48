// Finds pigs' numbers in whole charts, and measures them against the paths and the marks.
import shading { Vec2, srgb, vec2 }
import ./fixtures { second }
import ./lettering
import ./pig { Pig }
import ./scenes {
  Area, Fleet, Flow, Scene, at, badge_ink, find_number, hour, hour_of, long_flows, long_line,
  minute, one_climb, packed, surging, two_climbs,
}
import ./symbols

test "a pig's number is in the middle of its longest run" {
  scene = Scene(one_climb, hour_of([1, 2]), [Pig { launch: 0, slip: 0 }])
  (x, y) = scene.pixel_of(at(500, 500))
  expect packed(scene.picture.at(x, y - 8)) == packed(symbols.moving.color)
  expect packed(scene.picture.at(x, y)) == packed(srgb(badge_ink))
}

test "every pig has a path, and the number that it has in the report" {
  pigs = [2, 5].map(hours => Pig { launch: hours * hour, slip: 0, drive: 1000 })
  scene = Scene(long_line, long_flows, pigs, holdup: 0)

  // Each takes 8000 s, or 73.7 rows. Their numbers are a third and two thirds of the way along.
  expect packed(scene.picture.at(90 + 396, 141 + 66)) == packed(symbols.moving.color)
  expect packed(scene.picture.at(90 + 396, 240 + 66)) == packed(symbols.moving.color)
  expect scene.has_text("1", 242, 166, :middle, badge_ink)
  expect scene.has_text("2", 377, 288, :middle, badge_ink)
}

// Each number can be read.

test "a pig's number isn't hidden by another pig's stall" {
  // The second passes the foot of the climb, halfway along, while the first is stalled there.
  pigs = [Pig { launch: 0 }, Pig { launch: 10 * minute, drive: 1000 }, Pig { launch: 20 * minute }]
  scene = Scene(one_climb, hour_of([1, 1]), pigs)
  expect [1, 2, 3].filter(number => find_number(scene.picture, number) is none) == []
}

test "pigs that never leave the inlet each have a number" {
  scene = Scene(one_climb, hour_of([1, 0]), List.filled(3, Pig { launch: 2000 * second }))
  expect [1, 2, 3].filter(number => find_number(scene.picture, number) is none) == []
}

test "every pig's number can be read" (flows: [Flow; 7], fleet: Fleet) {
  scene = Scene(two_climbs, hour_of(flows), fleet.map(entrant => entrant.pig()))
  for number in 1..=fleet.size { expect find_number(scene.picture, number) is not none }
}

test "a full plot's numbers aren't covered by those that found no room" {
  scene = Scene(one_climb, hour_of([1, 2]), List.filled(200, Pig { launch: 0, drive: 1000 }))
  expect find_number(scene.picture, each(1, 10, 60)) is not none
}

// Each number is by its own path.

// A number's circle and half of a path's width, with their outlines.
const touching: F32 = 14

fn stretch_of(number: Int) -> Int { max(lettering.width_of("{number}") - 8, 0) / 2 }

// Where a pig goes, as points that are under a pixel apart.
fn Scene.dots(self, index: Int) -> List<Vec2> {
  var dots: List<Vec2> = [@place(@tracks[index].start)]
  for leg in @tracks[index].legs {
    (from, to) = (@place(leg.from), @place(leg.to))
    steps = (to - from).length().to_int_clamped() + 1
    for n in 1..=steps { dots.push(from.mix(to, F32(n) / F32(steps))) }
  }

  dots
}

// Whether a dot is within `reach` of a pixel's middle, or of those up to `stretch` to each side.
fn comes_near(dots: [Vec2], x: Int, y: Int, reach: F32, stretch: Int = 0) -> Bool {
  (across, down) = (F32(x) + 0.5, F32(y) + 0.5)
  first = dots.partition_point(dot => dot.y < down - reach)
  end = dots.partition_point(dot => dot.y <= down + reach)
  dots[first..end].any(dot => {
    vec2(max((dot.x - across).abs() - F32(stretch), 0), dot.y - down).length() <= reach
  })
}

// The spots within 28 pixels of a pig's path where its number would fit in the plot, and be clear
// of every stall, cross and other number. The 2 pixels that are left of the 30 allow for rounding.
fn Scene.room_for(self, own: Int, numbers: [(Int, Int)]) -> List<(Int, Int)> {
  var marks = @around_stalls(6) + @around_crosses(10)
  for i, (x, y) in numbers {
    middle = vec2(F32(x), F32(y))
    if i != own {
      marks.push(Area.around(middle, middle, F32(12 + stretch_of(i + 1)), 12))
    }
  }

  (plot, dots, across) = (@plot(), @dots(own), 11 + stretch_of(own + 1))
  var spots = List<(Int, Int)>()
  for y in plot.top..plot.bottom() {
    level = marks.filter(mark => mark.low.y <= F32(y + 11) and F32(y - 11) <= mark.high.y)
    for x in plot.left + across..plot.right() - across {
      if level.any(mark => mark.low.x <= F32(x + across) and F32(x - across) <= mark.high.x) {
        continue
      }

      if comes_near(dots, x, y, 28) { spots.push((x, y)) }
    }
  }

  spots
}

test "a pig that stalls often or never leaves has its number by its own path, and no other" {
  (climb, weak, strong) = ("0,0\n10000,600", Pig { launch: hour }, Pig { launch: 0, drive: 1000 })
  (stuck, late) = (Pig { launch: 0 }, Pig { launch: 980 * second, drive: 3000 })
  (points, flows, pigs) = each(
    (climb, surging([1500, 800], 200 * second, 4 * hour), [weak, strong]),
    ("0,0\n10,2\n1000,2", surging([1000], 50 * minute, 50 * minute), [stuck, late]),
    (climb, surging([1500, 800], minute, 12 * hour), [weak, strong]),
  )

  scene = Scene(points, flows, pigs, 1200, 800, holdup: 0.3)
  for own in [0, 1] {
    (x, y) = find_number(scene.picture, own + 1) else panic("it's hidden")
    expect comes_near(scene.dots(own), x, y, 30)
    expect not comes_near(scene.dots(1 - own), x, y, touching)
    expect scene.plot().top + 11 <= y < scene.plot().bottom() - 11
  }
}

// The flow changes every so many minutes, on a line that climbs from its inlet or to its outlet.
type Surges { flows: [Flow; 3], minutes: Interval, is_climb_first: Bool }
type Interval = Int where 1 <= it <= 6

test "a number only touches another's path, or strays from its own, if it has no room" (
  surges: Surges,
  fleet: Fleet,
) {
  scene = Scene(
    if surges.is_climb_first { "0,0\n1000,100\n2000,100" } else { "0,0\n200,0\n2000,180" },
    surging([2000] + surges.flows.map(flow => flow * 1000), surges.minutes * minute, hour),
    fleet.map(entrant => entrant.pig()),
    holdup: 0.3,
  )

  numbers = List.filled_by(fleet.size, i => find_number(scene.picture, i + 1) else panic("hidden"))
  paths = List.filled_by(fleet.size, i => scene.dots(i))
  for own, (x, y) in numbers {
    (stretch, others) = (stretch_of(own + 1), paths[..own] + paths[own + 1..])
    if not comes_near(paths[own], x, y, 30) {
      expect scene.room_for(own, numbers).first() is none
    } else if others.any(other => comes_near(other, x, y, touching, stretch)) {
      expect scene.room_for(own, numbers).first_where(spot => {
        not others.any(other => comes_near(other, spot.0, spot.1, touching + 2, stretch))
      }) is none
    }
  }
}
