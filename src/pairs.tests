import ./grid { Coordinate, Scale }

// Returns each pair as the positions of its two points.
fn pairs_of(circle: Circle, coordinates: [(Coordinate, Coordinate)]) -> List<(Int, Int)> {
  points = coordinates.map(((x, y)) => Point { x, y })
  var pairs = List<Pair>()
  for i, point in points { add_point(edit pairs, circle, points[..i], point) }
  pairs.map(pair => (points.find(pair.q) else never, points.find(pair.p) else never)).sorted()
}

test "a diamond's long diagonal can be on the outer circle, and its short one on the inner" {
  diamond: List<(Coordinate, Coordinate)> = [(2, 0), (0, 1), (-2, 0), (0, -1)]
  expect pairs_of(:outer, diamond) == [(0, 1), (0, 2), (0, 3), (1, 2), (2, 3)]
  expect pairs_of(:inner, diamond) == [(0, 1), (0, 3), (1, 2), (1, 3), (2, 3)]
}

test "every pair is kept when the points share a circle" {
  expect pairs_of(each(:outer, :inner), [(5, 0), (3, 4), (-4, 3), (0, -5), (4, -3)]).size == 10
}

test "in a row, only the ends can be outer, and only neighbors inner" {
  row: List<(Coordinate, Coordinate)> = [(0, 0), (3, 3), (1, 1)]
  expect pairs_of(:outer, row) == [(0, 1)]
  expect pairs_of(:inner, row) == [(0, 2), (1, 2)]
}

test "a perfect part's points have only a few pairs each, though they nearly share a circle" {
  points = List.filled_by(120, i => Scale.fitting(25.0).point(3.0 * F64(i), 25.0))
  expect pairs_of(each(:outer, :inner), points.map(point => (point.x, point.y))).size <= 4 * 120
}

test "rounding loses no pair of points that do share a circle" (size: u32) {
  scale = 1 + 20_011 * Int(size) / 4
  ring = [(65, 0), (63, 16), (33, 56), (-25, 60), (-52, 39), (-60, -25), (16, -63), (56, -33)]
  expect pairs_of(each(:outer, :inner), ring.map(((x, y)) => (x * scale, y * scale))).size == 28
}
