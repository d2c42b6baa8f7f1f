fn arc(from: Int, to: Int) -> Coverage {
  Coverage.of_angles(List.filled_by(to - from + 1, i => F64(from + i)))
}

test "the swing grows as an arc shrinks" {
  start = each(0, -50, 300, 1000)
  expect arc(start, start + 359).swing().is_near(1.0, 0.001)
  expect arc(start, start + 180).swing().is_near(2.0, 0.001)
  expect arc(start, start + 120).swing().is_near(4.0, 0.001)
  expect arc(start, start + 90).swing().is_near(6.828, 0.001)
  expect arc(start, start + 90).widest_stretch == 270.0
}

test "one arc has to be longer than 106 degrees" {
  expect arc(0, 107).is_adequate()
  expect not arc(0, 106).is_adequate()
}

test "a few well spread angles are enough" {
  expect Coverage.of_angles([270.0, 0.0, 180.0, 90.0]).is_adequate()
  expect Coverage.of_angles([0.0, 120.0, 240.0]).is_adequate()
}

test "two opposite clusters aren't enough, though no stretch reaches half a turn" {
  coverage = Coverage.of_angles([-2.0, 0.0, 2.0, 178.0, 180.0, 182.0])
  expect coverage.widest_stretch == 176.0
  expect not coverage.is_adequate()
}

test "two directions are never enough, however often they're measured" {
  expect not Coverage.of_angles([]).is_adequate()
  expect not Coverage.of_angles([10.0, 370.0, -350.0, 10.0]).is_adequate()
  expect not Coverage.of_angles([0.0, 90.0, 360.0, 450.0]).is_adequate()
}

test "coverage depends on where it's seen from" {
  points = [
    Point { x: 10, y: 0 },
    Point { x: 0, y: 10 },
    Point { x: -10, y: 0 },
    Point { x: 0, y: -10 },
  ]
  expect Coverage.around(Point { x: 0, y: 0 }, points).is_adequate()
  expect not Coverage.around(Point { x: 100, y: 0 }, points).is_adequate()
  expect Coverage.around(points[0], points).widest_stretch.is_near(270.0, 1e-9)
}

// With whole degrees, the narrowest direction is at a whole or a half degree.
test "the width is the least spread that any move of the center causes" (
  first: i16,
  rest: List<i16>,
) {
  angles = rest.map(angle => F64(angle)) + [F64(first)]
  var least = F64.infinity()
  for half_degrees in 0..360 {
    changes = angles.map(angle => (angle - F64(half_degrees) / 2.0).to_radians().cos())
    least = min(least, (changes.max() else never) - (changes.min() else never))
  }

  expect Coverage.of_angles(angles).width.is_near(least, 1e-9)
}
