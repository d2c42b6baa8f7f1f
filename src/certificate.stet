// Looks for four contacts that alternate between the circles, going around the center.
//
// This knows nothing of how the zone was found, and uses only exact arithmetic. It allows for
// the drift of each point, or two readings at one angle could pass for two directions.
import ./grid { Length, Point, max_drift }
import ./zone { Circle, Zone, is_near }

// The positions of four points, counterclockwise: outer, inner, outer, inner.
pub data Certificate { contacts: [Int; 4] }

// Positive if b is less than half a turn counterclockwise from a, as seen from the center.
spec fn turn(center: Point, a: Point, b: Point) -> Int {
  (a.x - center.x) * (b.y - center.y) - (a.y - center.y) * (b.x - center.x)
}

// Whether a, b and c are in three different directions, and come in that order counterclockwise.
// Their three arcs then make one full turn, so at least two of them are less than half a turn.
spec fn in_order(center: Point, a: Point, b: Point, c: Point) -> Bool {
  (ab, bc, ca) = (turn(center, a, b), turn(center, b, c), turn(center, c, a))
  (ab > 0 and bc > 0) or (bc > 0 and ca > 0) or (ca > 0 and ab > 0)
}

// Whether they come in that order wherever they were before they drifted onto the grid. Moving each
// coordinate by up to 3 ticks can't undo these turns, as `drift_keeps_order` shows.
spec fn surely_in_order(center: Point, a: Point, b: Point, c: Point) -> Bool {
  (ab, bc, ca) =
    (surely_turns(center, a, b), surely_turns(center, b, c), surely_turns(center, c, a))
  (ab and bc) or (bc and ca) or (ca and ab)
}

spec fn surely_turns(center: Point, a: Point, b: Point) -> Bool {
  turn(center, a, b) > 3 * (span(center, a) + span(center, b)) + 18
}

spec fn span(center: Point, a: Point) -> Int { (a.x - center.x).abs() + (a.y - center.y).abs() }

spec fn alternates(zone: Zone, a: Point, b: Point, c: Point, d: Point, tolerance: Int) -> Bool {
  is_near(zone, :outer, a, tolerance)
    and is_near(zone, :inner, b, tolerance)
    and is_near(zone, :outer, c, tolerance)
    and is_near(zone, :inner, d, tolerance)
    and in_order(zone.center, a, b, c)
    and in_order(zone.center, c, d, a)
    and surely_in_order(zone.center, a, b, c)
    and surely_in_order(zone.center, c, d, a)
}

pub spec fn certifies(
  certificate: Certificate,
  zone: Zone,
  points: [Point],
  tolerance: Int,
) -> Bool {
  at = certificate.contacts
  every i in at { 0 <= i < points.size }
    and alternates(zone, points[at[0]], points[at[1]], points[at[2]], points[at[3]], tolerance)
}

// Whether the direction is from 0° up to but not including 180°.
fn is_in_first_half(center: Point, point: Point) -> Bool {
  point.y > center.y or (point.y == center.y and point.x > center.x)
}

fn cross(center: Point, a: Point, b: Point) -> i128 {
  i128(a.x - center.x) * (b.y - center.y) - i128(a.y - center.y) * (b.x - center.x)
}

// The most that the drift of a and b can change their cross product.
fn blur(center: Point, a: Point, b: Point) -> Int {
  spans = (a.x - center.x).abs()
    + (a.y - center.y).abs()
    + (b.x - center.x).abs()
    + (b.y - center.y).abs()
  max_drift * spans + 2 * max_drift * max_drift
}

// Whether a's direction is at a smaller angle than b's, counting from 0° to 360°.
fn comes_before(center: Point, a: Point, b: Point) -> Bool {
  if is_in_first_half(center, a) != is_in_first_half(center, b) {
    return is_in_first_half(center, a)
  }

  cross(center, a, b) > 0
}

// Orders points by their angle, and then the farther first, since its direction is the clearer. No
// two different points tie, so a choice that goes by this doesn't depend on the file's order.
pub fn precedes(center: Point, a: Point, b: Point) -> Bool {
  if comes_before(center, b, a) { return false }
  comes_before(center, a, b) or a.squared_distance(center) > b.squared_distance(center)
}

// Whether a and b are in the same direction, as far as the grid can tell.
fn is_in_line(center: Point, a: Point, b: Point) -> Bool {
  dot = i128(a.x - center.x) * (b.x - center.x) + i128(a.y - center.y) * (b.y - center.y)
  dot > 0 and cross(center, a, b).abs() <= blur(center, a, b)
}

fn is_counterclockwise(center: Point, a: Point, b: Point, c: Point) -> Bool {
  claim result == surely_in_order(center, a, b, c)

  ab = cross(center, a, b) > blur(center, a, b)
  bc = cross(center, b, c) > blur(center, b, c)
  ca = cross(center, c, a) > blur(center, c, a)
  Int(ab) + Int(bc) + Int(ca) >= 2
}

// Returns the circle's contact at the smallest angle that's clearly past `after`.
fn next_contact(
  zone: Zone,
  circle: Circle,
  points: [Point],
  tolerance: Length,
  after: Point?,
) -> Int? {
  claim if result is some(i) {
    0 <= i < points.size
      and points[i] != zone.center
      and is_near(zone, circle, points[i], tolerance)
      and if after is some(previous) { comes_before(zone.center, previous, points[i]) }
  }

  var found: Int? = none
  for i, point in points {
    // A point at the center has no direction.
    if point == zone.center or not zone.touches(circle, point, tolerance) { continue }
    if after is some(previous) and not comes_before(zone.center, previous, point) { continue }
    if found is some(best) and not precedes(zone.center, point, points[best]) { continue }
    if after is some(previous) and is_in_line(zone.center, previous, point) { continue }
    found = i
  }

  found
}

// Sweeps from 0° to 360°, taking each contact as early as it can, which leaves the most room for
// the rest.
fn sweep(
  zone: Zone,
  first: Circle,
  second: Circle,
  points: [Point],
  tolerance: Length,
) -> [Int; 4]? {
  var start: Point? = none

  // If the last contact comes back in line with the first, across 0°, it tries a later first.
  for _ in 0..2 {
    a = try next_contact(zone, first, points, tolerance, start)
    b = try next_contact(zone, second, points, tolerance, points[a])
    c = try next_contact(zone, first, points, tolerance, points[b])
    d = try next_contact(zone, second, points, tolerance, points[c])
    if goes_around(zone.center, points[a], points[b], points[c], points[d]) { return [a, b, c, d] }
    start = points[a]
  }

  none
}

// Whether all four come in this order, starting from any of them.
pub fn goes_around(center: Point, a: Point, b: Point, c: Point, d: Point) -> Bool {
  is_counterclockwise(center, a, b, c)
    and is_counterclockwise(center, b, c, d)
    and is_counterclockwise(center, c, d, a)
    and is_counterclockwise(center, d, a, b)
}

pub fn certify(zone: Zone, points: [Point], tolerance: Length) -> Certificate? {
  claim if result is some(certificate) { certifies(certificate, zone, points, tolerance) }

  if sweep(zone, :outer, :inner, points, tolerance) is some(contacts) {
    return Certificate { contacts }
  }

  at = try sweep(zone, :inner, :outer, points, tolerance)
  Certificate { contacts: [at[1], at[2], at[3], at[0]] }
}

spec fn is_within_drift(point: Point, moved: Point) -> Bool {
  (point.x - moved.x).abs() <= 3 and (point.y - moved.y).abs() <= 3
}

// A certificate isn't an accident of rounding: its contacts keep their order if each is moved.
pub proof fn drift_keeps_order(center: Point, points: [Point; 3], moved: [Point; 3]) {
  require surely_in_order(center, points[0], points[1], points[2])
  require every i in 0..3 { is_within_drift(points[i], moved[i]) }

  claim in_order(center, moved[0], moved[1], moved[2])

  // The order rests on the signs of three turns, and each of them is kept.
  drift_keeps_turn(center, points[0], points[1], moved[0], moved[1])  // the first
  drift_keeps_turn(center, points[1], points[2], moved[1], moved[2])  // the second
  drift_keeps_turn(center, points[2], points[0], moved[2], moved[0])  // the third
}

proof fn drift_keeps_turn(center: Point, a: Point, b: Point, moved_a: Point, moved_b: Point) {
  require is_within_drift(a, moved_a), is_within_drift(b, moved_b)

  claim if surely_turns(center, a, b) { turn(center, moved_a, moved_b) > 0 }

  drift_in_product(a.x - center.x, b.y - center.y, moved_a.x - a.x, moved_b.y - b.y)
  drift_in_product(a.y - center.y, b.x - center.x, moved_a.y - a.y, moved_b.x - b.x)
}

proof fn drift_in_product(x: Int, y: Int, dx: Int, dy: Int) {
  require dx.abs() <= 3, dy.abs() <= 3

  claim ((x + dx) * (y + dy) - x * y).abs() <= 3 * (x.abs() + y.abs()) + 9
}
