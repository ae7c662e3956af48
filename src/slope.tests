import ./profile { Profile }

// Each point is a distance and an elevation, in millimetres.
fn slopes_of(points: [(Int, Int)], least: Length) -> List<Slope> {
  Profile.new(points.map(((distance, elevation)) => Station { distance, elevation }), least).slopes
}

fn gradients(points: [(Int, Int)], least: Length) -> List<(Int, Int)> {
  slopes_of(points, least).map(found => (Int(found.rise), Int(found.run)))
}

test "a segment keeps its own gradient if it's long enough, and only then" {
  points = [(0, 0), (100, 100), (110, 130), (210, 130)]
  expect gradients(points, 10) == [(100, 100), (30, 10), (0, 100)]
  expect gradients(points, 20) == [(100, 100), (35, 20), (0, 100)]
}

test "a stretch's start is rounded down" {
  expect gradients([(0, 0), (100, 100), (110, 130), (210, 130)], 11)[1] == (31, 11)
}

test "a stretch slides inside the line, or is the whole of a shorter one" {
  points = [(500, 0), (510, 30), (690, 210), (700, 200)]
  expect gradients(points, 100) == [(120, 100), (180, 180), (80, 100)]
  expect gradients(points, each(200, 201, 100_000_000_000)) == [(200, 200), (200, 200), (200, 200)]
}

test "an elevation that's halfway goes to the higher, on a rise or a fall and below the datum" {
  (base, change) = (each(7, 0, -7), each(1, -1))
  stations = [
    Station { distance: 0, elevation: base },
    Station { distance: 4, elevation: base + change },
  ]
  expect [0, 1, 2, 3, 4].map(distance => Int(elevation_at(stations, distance)))
    == [base, base, max(base, base + change), base + change, base + change]
}

test "the longest line doesn't overflow" {
  (far, sign) = (100_000_000_000, each(1, -1))
  expect gradients([(0, -sign * far), (1, -sign * far), (far, 0)], far - 1)
    == [(sign * (far - 1), far - 1), (sign * far, far - 1)]
}

// These are in millimetres, and are small so that ties are common.
type Piece { run: Run, rise: Change }
type Run = Int where 1 <= it <= 12
type Change = Int where -20 <= it <= 20
type Pieces = List<Piece> where 1 <= it.size <= 8
type Least = Int where 1 <= it <= 60

test "slopes match a table of every millimetre's elevation" (
  inlet: Run,
  datum: Change,
  pieces: Pieces,
  least: Least,
) {
  var points: List<(Int, Int)> = [(inlet, datum)], heights: List<Int> = [datum]
  for piece in pieces {
    (distance, elevation) = points[points.size - 1]
    points.push((distance + piece.run, elevation + piece.rise))
    for mm in 1..=piece.run {
      exact = F64(elevation) + F64(piece.rise * mm) / F64(piece.run)
      heights.push((exact + 0.5).floor().to_int() else panic("it's small"))
    }
  }

  for i, found in slopes_of(points, least) {
    var start = points[i].0 - inlet, end = points[i + 1].0 - inlet
    if end - start < least {
      start = (F64(start + end) / 2 - F64(least) / 2).floor().to_int() else panic("it's small")
      while start + least >= heights.size { start -= 1 }
      while start < 0 { start += 1 }
      end = min(start + least, heights.size - 1)
    }

    expect found
      == Slope { rise: heights[end] - heights[start], run: end - start, climbs: pieces[i].rise > 0 }
  }
}
