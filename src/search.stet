// Finds the center of the thinnest ring, anywhere in the plane.
//
// A few of the points, the working set, are solved completely, by trying every place where their
// best center could be. No ring around all the points can be thinner than that one. So if it holds
// them all it's the answer, and otherwise the points that stick out most join the working set.
//
// One wild reading can make rings all around the part nearly tie, and then most of the points would
// have to join. So a working set that grows too large is given up, for a walk over all of them.
import ./certificate { certify }
import ./grid { Point, ticks_per_step }
import ./pairs { Pair, add_point }
import ./rings { Center, Ring, band_along, ring_through, slack }
import ./walk
import ./zone { Zone, finest_tolerance_steps }

// Each round looks at every point. By this size, the rounds have cost about as much as a walk.
const max_working_points = 500

// `rings` has every ring that could be the best for the points. They're kept from one round to the
// next, since there may be hundreds of rounds.
type WorkingSet {
  points: List<Point> = [],
  outer: List<Pair> = [],
  inner: List<Pair> = [],
  rings: List<Ring> = [],
}

fn WorkingSet.new(first: Point, second: Point) -> WorkingSet {
  var working = WorkingSet {}
  working.add(first)
  working.add(second)
  working
}

fn WorkingSet.is_full(self) -> Bool { @points.size > max_working_points }

fn WorkingSet.add(edit self, point: Point) {
  if @points.has(point) { return }
  add_point(edit @outer, :outer, @points, point)
  add_point(edit @inner, :inner, @points, point)
  @points.push(point)
  @rings = @rings.filter_map(ring => ring.holding(point))

  // Only a pair with the new point in it can make a new ring.
  new_outer = @outer.filter(pair => pair.p == point)
  for inner in @inner {
    is_new = inner.p == point
    for outer in if is_new { @outer[..] } else { new_outer[..] } {
      @rings.push(ring_through(outer, inner, @points) else continue)
    }

    if is_new { @rings.push(band_along(inner, @points)) }
  }
}

spec fn is_in_whole_steps(center: Point) -> Bool {
  center.x % ticks_per_step == 0 and center.y % ticks_per_step == 0
}

// Returns the center of the minimum zone, to the nearest step. Returns none if it's off the grid,
// which means that the points are nearly in a straight line.
pub fn best_center(points: [Point]) -> Point? {
  require points.size > 0

  claim if result is some(found) { is_in_whole_steps(found) }

  // The search starts from the two points that stick out most, as seen from the measuring origin.
  // If none does, the part is perfect and is centered there.
  origin = Center { x: 0.0, y: 0.0, w: 1.0 }
  (nearest, farthest) = origin.extremes(points)
  if Ring(origin, nearest, farthest).gap() <= slack { return origin.nearest_step() }

  var working = WorkingSet(nearest, farthest)
  best = working.thinnest_ring(points) else return walk.thinnest_ring(points).center.nearest_step()
  center = try best.center.nearest_step()
  if best.is_pinned() { return center }
  easiest_to_certify(working.tied_centers(center, best.gap(), points), points)
}

// Grows the set until its best ring holds all the points. Returns none if it's full before then.
fn WorkingSet.thinnest_ring(edit self, points: [Point]) -> Ring? {
  require points.size > 0

  while not @is_full() {
    best = @rings.min_by(ring => ring.score()) else panic("any points fit in a band")
    if not @add_outliers(best, points) { return best }
  }

  none
}

// If the ring doesn't hold all the points, adds the two that stick out most, and returns true. At
// least one of those is new, since the ring holds the working set. So a loop around this ends.
fn WorkingSet.add_outliers(edit self, ring: Ring, points: [Point]) -> Bool {
  require points.size > 0

  (nearest, farthest) = ring.center.extremes(points)
  if Ring(ring.center, nearest, farthest).gap() <= ring.gap() + slack { return false }

  @add(nearest)
  @add(farthest)
  true
}

// Returns `first`, and the centers of the other rings that hold all the points in the same gap.
fn WorkingSet.tied_centers(edit self, first: Point, gap: F64, points: [Point]) -> List<Point> {
  require points.size > 0

  claim every center in result { center == first or is_in_whole_steps(center) }

  var centers: List<Point> = [first]
  while not @is_full() {
    untried = @rings.first_where(ring => {
      ring.gap() <= gap + slack and ring.center.nearest_step() is some(at) and not centers.has(at)
    })

    ring = untried else break
    if not @add_outliers(ring, points) { centers.push(ring.center.nearest_step() else never) }
  }

  centers
}

// Returns the center that can be certified at the finest tolerance. That one serves at any
// tolerance at which another would, so the user's own needn't change the zone.
fn easiest_to_certify(centers: [Point], points: [Point]) -> Point {
  require centers.size > 0, points.size > 0

  claim centers.has(result)

  var zones = centers.map(center => Zone.around(center, points))
  var too_fine = finest_tolerance_steps * ticks_per_step - 1, enough = zones[0].gap()
  while zones.size > 1 and enough - too_fine > 1 {
    invariant every zone in zones { centers.has(zone.center) }

    tolerance = (too_fine + enough) / 2
    certified = zones.filter(zone => certify(zone, points, tolerance) is not none)
    if certified.is_empty() {
      too_fine = tolerance
    } else {
      enough = tolerance
      zones = certified
    }
  }

  zones[0].center
}
