// Finds the thinnest ring around many points by solving just a few of them.
//
// Those few, the working set, are solved completely, by trying every place where their best center
// could be. No ring around all the points can be thinner than that one. So if it holds them all
// it's the answer, and otherwise the points that stick out most join the working set.
import ./grid { Point, is_in_whole_steps }
import ./pairs { Pair, add_point }
import ./rings { Ring, band_along, ring_through, slack }

// Each round looks at every point. By this size, the rounds have cost about as much as a walk.
const max_working_points = 500

// `rings` has every ring that could be the best for the points. They're kept from one round to the
// next, since there may be hundreds of rounds.
pub type WorkingSet {
  points: List<Point> = [],
  outer: List<Pair> = [],
  inner: List<Pair> = [],
  rings: List<Ring> = [],
}

pub fn WorkingSet.new(first: Point, second: Point) -> WorkingSet {
  var working = WorkingSet {}
  working.add(first)
  working.add(second)
  working
}

fn WorkingSet.is_full(self) -> Bool { @points.size > max_working_points }

fn WorkingSet.add(edit self, point: Point) {
  if @points.has(point) { return }
  add_point(edit @outer, :outer, @points, point)
  add_point(edit @inner, :inner, @points, point)
  @points.push(point)
  @rings = @rings.filter_map(ring => ring.holding(point))

  // Only a pair with the new point in it can make a new ring.
  new_outer = @outer.filter(pair => pair.p == point)
  for inner in @inner {
    is_new = inner.p == point
    for outer in if is_new { @outer[..] } else { new_outer[..] } {
      @rings.push(ring_through(outer, inner, @points) else continue)
    }

    if is_new { @rings.push(band_along(inner, @points)) }
  }
}

// Grows the set until its best ring holds all the points. Returns none if it's full before then.
pub fn WorkingSet.thinnest_ring(edit self, points: [Point]) -> Ring? {
  require points.size > 0

  while not @is_full() {
    best = @rings.min_by(ring => ring.score()) else panic("any points fit in a band")
    if not @add_outliers(best, points) { return best }
  }

  none
}

// If the ring doesn't hold all the points, adds the two that stick out most, and returns true. At
// least one of those is new, since the ring holds the working set. So a loop around this ends.
fn WorkingSet.add_outliers(edit self, ring: Ring, points: [Point]) -> Bool {
  require points.size > 0

  (nearest, farthest) = ring.center.extremes(points)
  if Ring(ring.center, nearest, farthest).gap() <= ring.gap() + slack { return false }

  @add(nearest)
  @add(farthest)
  true
}

// Returns `first`, and the centers of the other rings that hold all the points in the same gap.
pub fn WorkingSet.tied_centers(edit self, first: Point, gap: F64, points: [Point]) -> List<Point> {
  require points.size > 0

  claim every center in result { center == first or is_in_whole_steps(center) }

  var centers: List<Point> = [first]
  while not @is_full() {
    untried = @rings.first_where(ring => {
      ring.gap() <= gap + slack and ring.center.nearest_step() is some(at) and not centers.has(at)
    })

    ring = untried else break
    if not @add_outliers(ring, points) { centers.push(ring.center.nearest_step() else never) }
  }

  centers
}
