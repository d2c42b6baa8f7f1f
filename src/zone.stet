// The ring that's reported around a given center, and the points that touch it.
import ./grid { Length, Point, exact_square, ticks_per_step }

// Each circle clears every point by this many ticks. That's far more than a point moves when it's
// put on the grid, so the zone also holds the points as they were written.
const clearance = 100

// The radii are whole steps, so they're printed without further rounding.
pub data Zone { center: Point, inner: Length, outer: Length }

// Whether the point is in the zone, at least a tenth of a step from each circle.
pub spec fn holds(zone: Zone, point: Point) -> Bool {
  square = exact_square(point, zone.center)
  (zone.inner == 0 or (zone.inner + 100) * (zone.inner + 100) <= square)
    and zone.outer >= 100
    and square <= (zone.outer - 100) * (zone.outer - 100)
}

// Whether a point in the zone is no more than `tolerance` from the outer circle.
pub spec fn is_near_outer(zone: Zone, point: Point, tolerance: Int) -> Bool {
  reach = zone.outer - tolerance
  reach <= 0 or reach * reach <= exact_square(point, zone.center)
}

pub spec fn is_near_inner(zone: Zone, point: Point, tolerance: Int) -> Bool {
  exact_square(point, zone.center) <= (zone.inner + tolerance) * (zone.inner + tolerance)
}

// Returns the thinnest zone around this center, with each radius rounded away from the points.
pub fn Zone.around(center: Point, points: [Point]) -> Zone {
  require points.size > 0

  claim result.center == center
  claim every point in points { holds(result, point) }

  // Neither circle is more than 1.1 steps from a point.
  claim any point in points { is_near_outer(result, point, 1100) }
  claim any point in points { is_near_inner(result, point, 1100) }

  nearest = points.min_by(point => point.squared_distance(center)) else never
  farthest = points.max_by(point => point.squared_distance(center)) else never
  Zone {
    center,
    inner: max(nearest.distance(center) - clearance, 0).round_down(ticks_per_step),
    outer: (farthest.distance(center) + 1 + clearance).round_up(ticks_per_step),
  }
}

pub fn Zone.gap(self) -> Int { @outer - @inner }

pub fn Zone.touches_outer(self, point: Point, tolerance: Length) -> Bool {
  claim result == is_near_outer(self, point, tolerance)

  reach = i128(max(@outer - tolerance, 0))
  point.squared_distance(@center) >= reach * reach
}

pub fn Zone.touches_inner(self, point: Point, tolerance: Length) -> Bool {
  claim result == is_near_inner(self, point, tolerance)

  reach = i128(@inner + tolerance)
  point.squared_distance(@center) <= reach * reach
}
