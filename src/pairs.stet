// Tracks which pairs of points could share a zone's outer or inner circle, as points are added.
//
// These are the edges of the farthest-point and nearest-point Voronoi diagrams. There are only a
// few for each point, so the search needn't try every pair.
import ./grid { Point }
import ./zone { Circle }

// A circle through p and q has its center on their bisector, some multiple t of half their distance
// to the left of the line from p to q. Those with t from `low` to `high` have all the other points
// on the zone's side.
pub type Pair {
  pub readonly p: Point,
  pub readonly q: Point,
  pub readonly low: F64,
  pub readonly high: F64,
}

pub fn Pair.new(p: Point, q: Point) -> Pair {
  Pair { p, q, low: -F64.infinity(), high: F64.infinity() }
}

// Positive if the point is outside the smallest circle through p and q.
pub fn Pair.dot(self, point: Point) -> i128 {
  i128(point.x - @p.x) * (point.x - @q.x) + i128(point.y - @p.y) * (point.y - @q.y)
}

// Positive if the point is to the left of the line from p to q.
pub fn Pair.cross(self, point: Point) -> i128 {
  i128(@q.x - @p.x) * (point.y - @p.y) - i128(@q.y - @p.y) * (point.x - @p.x)
}

// Returns the t at which the other pair's bisector crosses this one's, unless they're parallel.
pub fn Pair.crossing(self, other: Pair) -> F64? {
  cross = @cross(other.q) - @cross(other.p)
  if cross == 0 { return none }
  F64(@dot(other.q) - @dot(other.p)) / F64(cross)
}

// Drops the circles that have the point on the wrong side, and returns whether any are left.
fn Pair.narrow(edit self, circle: Circle, point: Point) -> Bool {
  // The point is outside the circle when dot > t * cross.
  (dot, cross) = (@dot(point), @cross(point))
  side = match circle {
    :inner => 1
    :outer => -1
  }

  if cross == 0 { return side * dot >= 0 }

  t = F64(dot) / F64(cross)
  if side * cross > 0 { @high = min(@high, t) } else { @low = max(@low, t) }

  // A pair is kept if the few roundings in each t leave any doubt. A wider margin would keep
  // nearly every pair of points from a perfect circle.
  @low - @high <= 8.0 * F64.epsilon() * @high.abs()
}

// Updates the circle's pairs for a point that isn't among the earlier ones.
pub fn add_point(edit pairs: List<Pair>, circle: Circle, earlier: [Point], point: Point) {
  pairs = pairs.filter_map(pair => narrowed(pair, circle, [point]))
  for other in earlier {
    pairs.push(narrowed(Pair(point, other), circle, earlier) else continue)
  }
}

// Returns the pair with just the circles that the points allow, or none if they allow none.
pub fn narrowed(take pair: Pair, circle: Circle, points: [Point]) -> Pair? {
  for point in points {
    if not pair.narrow(circle, point) { return none }
  }

  pair
}
