// Tracks which pairs of points could share a zone's outer or inner circle, as points are added.
//
// These are the edges of the farthest-point and nearest-point Voronoi diagrams. There are only a
// few for each point, so the search needn't try every pair.
import ./grid { Point }
import ./zone { Circle }

// A circle through p and q has its center on their bisector, some multiple t of half their distance
// to the left of the line from p to q. Those with t from `low` to `high` have all the other points
// on the zone's side.
pub type Pair { pub readonly p: Point, pub readonly q: Point, low: F64, high: F64 }

// Drops the circles that have the point on the wrong side, and returns whether any are left.
fn Pair.narrow(edit self, circle: Circle, point: Point) -> Bool {
  // The point is outside the circle when dot > t * cross.
  dot = i128(point.x - @p.x) * (point.x - @q.x) + i128(point.y - @p.y) * (point.y - @q.y)
  cross = i128(@q.x - @p.x) * (point.y - @p.y) - i128(@q.y - @p.y) * (point.x - @p.x)
  side = match circle {
    :inner => 1
    :outer => -1
  }

  if cross == 0 { return side * dot >= 0 }

  t = F64(dot) / F64(cross)
  if side * cross > 0 { @high = min(@high, t) } else { @low = max(@low, t) }

  // A pair is kept if the few roundings in each t leave any doubt. A wider margin would keep
  // nearly every pair of points from a perfect circle.
  @low - @high <= 8.0 * F64.epsilon() * @high.abs()
}

// Updates the circle's pairs for a point that isn't among the earlier ones.
pub fn add_point(edit pairs: List<Pair>, circle: Circle, earlier: [Point], point: Point) {
  pairs = pairs.filter_map(pair => narrowed(pair, circle, [point]))
  for other in earlier {
    pair = Pair { p: point, q: other, low: -F64.infinity(), high: F64.infinity() }
    pairs.push(narrowed(pair, circle, earlier) else continue)
  }
}

fn narrowed(take pair: Pair, circle: Circle, points: [Point]) -> Pair? {
  for point in points {
    if not pair.narrow(circle, point) { return none }
  }

  pair
}
