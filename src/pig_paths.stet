// Draws pigs' tracks over the holdup.
import shading { Vec2, vec2 }
import ./badge { Badge }
import ./band { Spot }
import ./canvas { Canvas }
import ./layout { Layout }
import ./room { Room }
import ./symbols
import ./track { Point, Stall, Track }

pub fn draw(edit canvas: Canvas, layout: Layout, tracks: [Track]) {
  paths = tracks.map(track => path_of(layout, track))
  stalls = tracks.flat_map(track => track.stalls()).map(stall => stall_line(layout, stall))
  crosses = tracks.filter_map(track => {
    if track.ending == :no_flow { some(place(layout, track.end)) } else { none }
  })

  badges = List.filled_by(tracks.size, i => Badge(i + 1, tracks.size, paths[i], tracks[i].legs))
  spots = badge.place_all(badges, room_around(layout, stalls, crosses))

  // Pigs tend to stall in the same places, so stalls go over every path.
  symbols.draw_outlined(edit canvas, symbols.moving, paths)
  draw_badges(edit canvas, badges, spots)
  symbols.draw_outlined(edit canvas, symbols.stalled, stalls)
  symbols.draw_crosses(edit canvas, crosses)
}

fn path_of(layout: Layout, track: Track) -> List<Vec2> {
  [place(layout, track.start)] + track.legs.map(leg => place(layout, leg.to))
}

fn stall_line(layout: Layout, stall: Stall) -> List<Vec2> {
  [place(layout, stall.from), place(layout, stall.to)]
}

fn room_around(layout: Layout, stalls: [List<Vec2>], crosses: [Vec2]) -> Room {
  var room = Room(layout.plot())
  for stall in stalls {
    room.reserve(Spot.at(stall[0]), Spot.at(stall[1]), symbols.stall_reach)
  }

  for cross in crosses {
    room.reserve(Spot.at(cross), Spot.at(cross), symbols.cross_reach)
  }

  room
}

// Those that found no room go underneath, so that the others can still be read.
fn draw_badges(edit canvas: Canvas, badges: [Badge], spots: [Spot?]) {
  for i, spot in spots {
    if spot is none { symbols.draw_badge(edit canvas, "{i + 1}", badges[i].wanted) }
  }

  for i, spot in spots {
    if spot is some(found) { symbols.draw_badge(edit canvas, "{i + 1}", found) }
  }
}

fn place(layout: Layout, point: Point) -> Vec2 {
  claim never panics
  claim 0 <= result.x < F32(layout.width) and 0 <= result.y < F32(layout.height)
  claim layout.across.is_position_of(point.position, result.x)
  claim layout.down.is_position_of(point.time, result.y)

  vec2(layout.across.position_of(point.position), layout.down.position_of(point.time))
}
