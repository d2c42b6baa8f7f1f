// Looks for four contacts that alternate between the circles, going around the center.
//
// This knows nothing of how the zone was found, and uses only exact arithmetic.
import ./grid { Length, Point }
import ./zone { Circle, Zone, is_near }

// The positions of four points, counterclockwise: outer, inner, outer, inner.
pub data Certificate { contacts: [Int; 4] }

// Positive if b is less than half a turn counterclockwise from a, as seen from the center.
spec fn turn(center: Point, a: Point, b: Point) -> Int {
  (a.x - center.x) * (b.y - center.y) - (a.y - center.y) * (b.x - center.x)
}

// Whether a, b and c are in three different directions, and come in that order counterclockwise.
// Their three arcs then make one full turn, so at least two of them are less than half a turn.
spec fn in_order(center: Point, a: Point, b: Point, c: Point) -> Bool {
  (ab, bc, ca) = (turn(center, a, b), turn(center, b, c), turn(center, c, a))
  (ab > 0 and bc > 0) or (bc > 0 and ca > 0) or (ca > 0 and ab > 0)
}

spec fn alternates(zone: Zone, a: Point, b: Point, c: Point, d: Point, tolerance: Int) -> Bool {
  is_near(zone, :outer, a, tolerance)
    and is_near(zone, :inner, b, tolerance)
    and is_near(zone, :outer, c, tolerance)
    and is_near(zone, :inner, d, tolerance)
    and in_order(zone.center, a, b, c)
    and in_order(zone.center, c, d, a)
}

pub spec fn certifies(
  certificate: Certificate,
  zone: Zone,
  points: [Point],
  tolerance: Int,
) -> Bool {
  at = certificate.contacts
  every i in at { 0 <= i < points.size }
    and alternates(zone, points[at[0]], points[at[1]], points[at[2]], points[at[3]], tolerance)
}

// Whether the direction is from 0° up to but not including 180°.
fn is_in_first_half(center: Point, point: Point) -> Bool {
  point.y > center.y or (point.y == center.y and point.x > center.x)
}

// Whether a's direction is at a smaller angle than b's, counting from 0° to 360°.
fn comes_before(center: Point, a: Point, b: Point) -> Bool {
  if is_in_first_half(center, a) != is_in_first_half(center, b) {
    return is_in_first_half(center, a)
  }

  i128(a.x - center.x) * (b.y - center.y) > i128(a.y - center.y) * (b.x - center.x)
}

// Returns the circle's contact at the smallest angle that's past `after`.
fn next_contact(
  zone: Zone,
  circle: Circle,
  points: [Point],
  tolerance: Length,
  after: Point?,
) -> Int? {
  claim if result is some(i) {
    0 <= i < points.size
      and points[i] != zone.center
      and is_near(zone, circle, points[i], tolerance)
      and if after is some(previous) { comes_before(zone.center, previous, points[i]) }
  }

  var found: Int? = none
  for i, point in points {
    // A point at the center has no direction.
    if point == zone.center or not zone.touches(circle, point, tolerance) { continue }
    if after is some(previous) and not comes_before(zone.center, previous, point) { continue }
    if found is some(best) and not comes_before(zone.center, point, points[best]) { continue }
    found = i
  }

  found
}

// Sweeps from 0° to 360°, taking each contact as early as it can, which leaves the most room for
// the rest.
fn sweep(
  zone: Zone,
  first: Circle,
  second: Circle,
  points: [Point],
  tolerance: Length,
) -> [Int; 4]? {
  a = try next_contact(zone, first, points, tolerance, none)
  b = try next_contact(zone, second, points, tolerance, points[a])
  c = try next_contact(zone, first, points, tolerance, points[b])
  d = try next_contact(zone, second, points, tolerance, points[c])
  proof rising_is_in_order(zone.center, points[a], points[b], points[c], points[d])
  [a, b, c, d]
}

pub fn certify(zone: Zone, points: [Point], tolerance: Length) -> Certificate? {
  claim if result is some(certificate) { certifies(certificate, zone, points, tolerance) }

  if sweep(zone, :outer, :inner, points, tolerance) is some(contacts) {
    return Certificate { contacts }
  }

  at = try sweep(zone, :inner, :outer, points, tolerance)
  Certificate { contacts: [at[1], at[2], at[3], at[0]] }
}

proof fn rising_is_in_order(center: Point, a: Point, b: Point, c: Point, d: Point) {
  require a != center, b != center, c != center, d != center
  require comes_before(center, a, b), comes_before(center, b, c), comes_before(center, c, d)

  claim in_order(center, a, b, c) and in_order(center, c, d, a)
  claim in_order(center, b, c, d) and in_order(center, d, a, b)

  three_in_order(center, a, b, c)
  three_in_order(center, b, c, d)
  three_in_order(center, a, c, d)
}

proof fn three_in_order(center: Point, a: Point, b: Point, c: Point) {
  require a != center, b != center, c != center
  require comes_before(center, a, b), comes_before(center, b, c)

  claim comes_before(center, a, c)
  claim in_order(center, a, b, c)

  // The turns, weighted by the third point's height, cancel out. So the signs of the heights, which
  // say what half each point is in, limit the signs of the turns.
  prove turn(center, a, b) * (c.y - center.y)
      + turn(center, b, c) * (a.y - center.y)
      + turn(center, c, a) * (b.y - center.y)
    == 0
}
