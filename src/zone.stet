// The ring that's reported around a given center, and the points that touch it.
import ./grid { Length, Point, Step, exact_square, ticks_per_step }

// Each circle clears every point by this many ticks. That's far more than a point moves when it's
// put on the grid, so the zone also holds the points as they were written.
const clearance = 100

// Rounding the center and then a radius can leave a true contact 2.6 steps from its circle.
pub const finest_tolerance_steps = 3

// The radii are whole steps, so they're printed without further rounding.
pub data Zone { center: Point, inner: Length, outer: Length }
pub type Circle = outer | inner

// Whether the point is in the zone, at least 100 ticks from each circle.
pub spec fn holds(zone: Zone, point: Point) -> Bool {
  square = exact_square(point, zone.center)
  (zone.inner == 0 or (zone.inner + 100) * (zone.inner + 100) <= square)
    and zone.outer >= 100
    and square <= (zone.outer - 100) * (zone.outer - 100)
}

// Whether a point in the zone is no more than `tolerance` from the circle.
pub spec fn is_near(zone: Zone, circle: Circle, point: Point, tolerance: Int) -> Bool {
  square = exact_square(point, zone.center)
  (low, high) = (zone.outer - tolerance, zone.inner + tolerance)
  match circle {
    :outer => low <= 0 or low * low <= square
    :inner => square <= high * high
  }
}

// Returns the thinnest zone around this center, with each radius rounded away from the points.
pub fn Zone.around(center: Point, points: [Point], step: Step = ticks_per_step) -> Zone {
  require points.size > 0

  claim result.center == center
  claim result.inner % step == 0 and result.outer % step == 0
  claim every point in points { holds(result, point) }

  // Neither circle is more than a step and 100 ticks from a point.
  claim any point in points { is_near(result, :outer, point, step + 100) }
  claim any point in points { is_near(result, :inner, point, step + 100) }

  nearest = points.min_by(point => point.squared_distance(center)) else never
  farthest = points.max_by(point => point.squared_distance(center)) else never
  Zone {
    center,
    inner: radius_inside(nearest, center, step),
    outer: radius_outside(farthest, center, step),
  }
}

// Returns the largest radius, in whole steps, that's clear inside the point, or else 0.
fn radius_inside(point: Point, center: Point, step: Step) -> Length {
  claim result % step == 0
  claim result == 0 or (result + 100) * (result + 100) <= exact_square(point, center)
  claim exact_square(point, center) <= (result + step + 100) * (result + step + 100)

  max(point.distance(center) - clearance, 0).round_down(step)
}

// Returns the smallest radius, in whole steps, that's clear outside the point.
fn radius_outside(point: Point, center: Point, step: Step) -> Length {
  claim result % step == 0
  claim result >= 100 and exact_square(point, center) <= (result - 100) * (result - 100)
  claim result <= step + 100
    or (result - step - 100) * (result - step - 100) <= exact_square(point, center)

  (point.distance(center) + 1 + clearance).round_up(step)
}

pub fn Zone.gap(self) -> Int { @outer - @inner }

// Like `holds`, but with no clearance.
pub spec fn is_between_circles(zone: Zone, point: Point) -> Bool {
  zone.inner * zone.inner <= exact_square(point, zone.center) <= zone.outer * zone.outer
}

pub fn Zone.contains(self, point: Point) -> Bool {
  claim result == is_between_circles(self, point)

  squared(@inner) <= point.squared_distance(@center) <= squared(@outer)
}

pub fn Zone.touches(self, circle: Circle, point: Point, tolerance: Length) -> Bool {
  claim result == is_near(self, circle, point, tolerance)

  square = point.squared_distance(@center)
  match circle {
    :outer => square >= squared(max(@outer - tolerance, 0))
    :inner => square <= squared(@inner + tolerance)
  }
}

fn squared(length: Int) -> i128 { i128(length) * length }

// Returns the positions of the points that touch the circle.
pub fn Zone.contacts(self, circle: Circle, points: [Point], tolerance: Length) -> List<Int> {
  claim lists_contacts(result, self, circle, points, tolerance)

  var found = List<Int>()
  for i, point in points {
    if @touches(circle, point, tolerance) { found.push(i) }
  }

  found
}

// Whether `listed` has the position of every contact, once and in order, and nothing else.
pub spec fn lists_contacts(
  listed: [Int],
  zone: Zone,
  circle: Circle,
  points: [Point],
  tolerance: Int,
) -> Bool {
  every i in listed { 0 <= i < points.size }
    and every k in 1..listed.size { listed[k - 1] < listed[k] }
    and every i in 0..points.size { listed.has(i) == is_near(zone, circle, points[i], tolerance) }
}
