const center = Point { x: 1000, y: -2000 }

test "the radii are measured from the center, and rounded away from the points" {
  points = [Point { x: 4000, y: 2000 }, Point { x: 1000, y: 4500 }, Point { x: -5000, y: -2000 }]
  zone = Zone.around(center, points)
  expect zone == Zone { center, inner: 4000, outer: 7000 }
  expect zone.gap() == 3000
}

test "a longer step rounds the radii further, and still clears each point" {
  points = [50_000, 69_000].map(radius => Point { x: center.x + radius, y: center.y })
  expect Zone.around(center, points, 10_000) == Zone { center, inner: 40_000, outer: 70_000 }
}

test "a point at the center leaves no hole" {
  expect Zone.around(center, [center]) == Zone { center, inner: 0, outer: 1000 }
}

test "a point that's exactly the tolerance away touches" {
  zone = Zone { center, inner: 4000, outer: 7000 }
  point = Point { x: 4000, y: 2000 }  // This is 5,000 from the center.
  expect zone.touches(:inner, point, 1000) and not zone.touches(:inner, point, 999)
  expect zone.touches(:outer, point, 2000) and not zone.touches(:outer, point, 1999)
  expect zone.touches(:outer, point, 1_000_000)
}

test "a point may be a contact of either circle, of both or of neither" {
  zone = Zone { center, inner: 4000, outer: 7000 }
  points = [4100, 5500, 6900, 4200].map(radius => Point { x: center.x + radius, y: center.y })
  expect zone.contacts(:outer, points, 200) == [2]
  expect zone.contacts(:inner, points, 200) == [0, 3]
  expect zone.contacts(:outer, points, 1500) == [1, 2]
  expect zone.contacts(:inner, points, 1500) == [0, 1, 3]
}
