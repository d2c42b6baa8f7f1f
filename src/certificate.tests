import random

const center = Point { x: 7, y: -3 }
const ring = Zone { center, inner: 1000, outer: 1100 }

// A point's distance from the center decides which of the ring's circles it touches.
table Place | radius: F64 {
  inner     | 1001.0
  middle    | 1050.0
  outer     | 1099.0
}

fn at(place: Place, degrees: F64) -> Point {
  Point {
    x: center.x + (place.radius * degrees.to_radians().cos()).round().to_int_clamped(-2000, 2000),
    y: center.y + (place.radius * degrees.to_radians().sin()).round().to_int_clamped(-2000, 2000),
  }
}

test "finds alternating contacts, whichever comes first and however the file is ordered" {
  start = each(0.0, 100.0, 200.0, 300.0)
  points = [
    at(:inner, start + 90.0),
    at(:inner, start + 270.0),
    at(:outer, start),
    at(:outer, start + 180.0),
  ]
  found = certify(ring, points, 5)?.contacts
  expect found == [2, 0, 3, 1] or found == [3, 1, 2, 0]
}

test "two contacts on each circle aren't enough unless they alternate" {
  points = [at(:outer, 0.0), at(:inner, 180.0), at(:outer, 90.0), at(:inner, 270.0)]
  expect certify(ring, points, 5) is none
}

test "contacts in the same direction don't alternate" {
  points = [at(:outer, 0.0), at(:inner, 0.0), at(:outer, 180.0), at(:inner, 180.0)]
  expect certify(ring, points, 5) is none
}

test "a point that touches both circles counts only once" {
  points: List<Point> = [at(:middle, 0.0), at(:middle, 120.0), at(:middle, 240.0)]
  expect certify(ring, points + points + [center], 2000) is none
  expect certify(ring, points + [at(:middle, 300.0)], 60) is not none
}

test "contacts that only rounding could have put in different directions don't alternate" {
  // A tenth of a degree is 2 ticks on this ring.
  start = each(0.0, 30.0, 180.0, 300.0)
  points: List<Point> = [
    at(:outer, start - 0.1),
    at(:inner, start + 0.1),
    at(:outer, start + 120.0),
    at(:inner, start + 240.0),
  ]
  expect certify(ring, points, 5) is none
  expect certify(ring, points + [at(:inner, start + 1.0)], 5) is not none
  expect certify(ring, points + [at(:outer, start - 1.0)], 5) is not none
}

// The eight directions of a compass are exact on the grid.
type Heading = Int where 0 <= it < 8
type Spots = List<(Place, Heading)> where it.size <= 10

test "finds a certificate whenever there is one" (spots: Spots, is_loose: Bool) {
  (outer, inner) = (headings(spots, :outer, is_loose), headings(spots, :inner, is_loose))
  exists =
    outer.any(a => outer.any(c => inner.any(b => a < b < c) and inner.any(d => d < a or d > c)))
  points = spots.map(((place, heading)) => at(place, 45.0 * F64(heading)))
  expect (certify(ring, points, if is_loose { 60 } else { 5 }) is not none) == exists
}

fn headings(spots: Spots, place: Place, is_loose: Bool) -> List<Heading> {
  spots.filter(spot => spot.0 == place or (is_loose and spot.0 == :middle)).map(spot => spot.1)
}

// So near the center, a point's distance decides whether its direction is clear of another's.
test "the order of the points doesn't decide whether there's a certificate" (seed: u32) {
  var rng = random.new(seed)
  for _ in 0..100 {
    var points = List<Point>()
    for _ in 0..5 {
      (x, y) = (rng.between(-9, 9), rng.between(-9, 9))
      for times in [1, 4] {
        points.push(Point { x: center.x + times * x, y: center.y + times * y })
      }
    }

    zone = Zone.around(center, points)
    expect (certify(zone, points, 2000) is none) == (certify(zone, points.reversed(), 2000) is none)
  }
}
