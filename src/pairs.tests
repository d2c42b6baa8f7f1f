import ./grid { Coordinate }

// Returns each pair as the positions of its two points.
fn pairs_of(circle: Circle, coordinates: [(Coordinate, Coordinate)]) -> List<(Int, Int)> {
  points = coordinates.map(((x, y)) => Point { x, y })
  var pairs = List<Pair>()
  for i, point in points { add_point(edit pairs, circle, points[..i], point) }
  pairs.map(pair => (points.find(pair.q) else never, points.find(pair.p) else never)).sorted()
}

test "a diamond's long diagonal can be on the outer circle, and its short one on the inner" {
  diamond: List<(Coordinate, Coordinate)> = [(2, 0), (0, 1), (-2, 0), (0, -1)]
  expect pairs_of(:outer, diamond) == [(0, 1), (0, 2), (0, 3), (1, 2), (2, 3)]
  expect pairs_of(:inner, diamond) == [(0, 1), (0, 3), (1, 2), (1, 3), (2, 3)]
}

test "every pair is kept when the points share a circle" {
  expect pairs_of(each(:outer, :inner), [(5, 0), (3, 4), (-4, 3), (0, -5), (4, -3)]).size == 10
}

test "in a row, only the ends can be outer, and only neighbors inner" {
  row: List<(Coordinate, Coordinate)> = [(0, 0), (3, 3), (1, 1)]
  expect pairs_of(:outer, row) == [(0, 1)]
  expect pairs_of(:inner, row) == [(0, 2), (1, 2)]
}
