// Measures the ring around a trial center, which may be infinitely far away. This uses floats, and
// only serves the search.
import ./certificate { goes_around, precedes }
import ./grid { Coordinate, Point, max_coordinate, ticks_per_step }
import ./pairs { Pair }

// Gaps that differ by no more than this many ticks are equal, as far as floats can tell.
pub const slack = 10.0

// A ring is dropped for good only by a margin that's far more than rounding could explain.
const clear_margin = 10.0 * slack

// The center (x / w, y / w), where w >= 0. When w is 0 it's infinitely far away, and its ring is a
// straight band. The best ring for a few of a part's points can be a band even if the part is
// round.
pub data Center { x: F64, y: F64, w: F64 }

// Returns the center at t along the pair's bisector, where t may be infinite.
pub fn Center.along(pair: Pair, t: F64) -> Center {
  (p, q) = (pair.p, pair.q)
  (x, y) = (F64(p.y - q.y), F64(q.x - p.x))
  if t == F64.infinity() { return Center { x, y, w: 0.0 } }
  if t == -F64.infinity() { return Center { x: -x, y: -y, w: 0.0 } }
  Center { x: t.mul_add(x, F64(p.x + q.x)), y: t.mul_add(y, F64(p.y + q.y)), w: 2.0 }
}

// The centers for which a * x + b * y + c * w == 0.
data Line { a: F64, b: F64, c: F64 }

// The centers that are infinitely far away.
const horizon = Line { a: 0.0, b: 0.0, c: 1.0 }

// The centers that are equally far from two different points.
fn bisector(pair: Pair) -> Line {
  (p, q) = (pair.p, pair.q)
  a = F64(p.x - q.x)
  b = F64(p.y - q.y)
  Line { a, b, c: -(a * F64(p.x + q.x) + b * F64(p.y + q.y)) / 2.0 }
}

// Returns none if the lines are the same.
fn Line.crossing(self, other: Line) -> Center? {
  x = determinant(@b, @c, other.b, other.c)
  y = determinant(@c, @a, other.c, other.a)
  w = determinant(@a, @b, other.a, other.b)
  if x == 0.0 and y == 0.0 and w == 0.0 { return none }
  if w < 0.0 { Center { x: -x, y: -y, w: -w } } else { Center { x, y, w } }
}

// Returns a * d - b * c, by Kahan's method, which is right to the last digit or two. For lines that
// are nearly parallel the products nearly cancel, and their rounding would put the crossing many
// steps away from either line.
fn determinant(a: F64, b: F64, c: F64, d: F64) -> F64 {
  product = b * c
  a.mul_add(d, -product) - b.mul_add(c, -product)
}

// Returns how much farther the point is from this center than the origin is. Subtracting the two
// distances would lose every digit for a distant center, so this divides their squares' difference
// by their sum.
pub fn Center.height_at(self, x: F64, y: F64) -> F64 {
  (dx, dy) = (x * @w - @x, y * @w - @y)
  sum = (dx * dx + dy * dy).sqrt() + (@x * @x + @y * @y).sqrt()
  if sum == 0.0 { return 0.0 }  // The point and the center are both at the origin.
  (@w * (x * x + y * y) - 2.0 * (x * @x + y * @y)) / sum
}

pub fn Center.height(self, point: Point) -> F64 { @height_at(F64(point.x), F64(point.y)) }

// Returns the nearest point and the farthest, which are the same in any order of the points.
pub fn Center.extremes(self, points: [Point]) -> (Point, Point) {
  require points.size > 0

  origin = Point { x: 0, y: 0 }
  var nearest = points[0], farthest = points[0], low = F64.infinity(), high = -F64.infinity()
  for point in points {
    height = @height(point)
    if height < low or (height == low and precedes(origin, point, nearest)) {
      nearest = point
      low = height
    }

    if height > high or (height == high and precedes(origin, point, farthest)) {
      farthest = point
      high = height
    }
  }

  (nearest, farthest)
}

pub fn Center.nearest_step(self) -> Point? {
  if @w == 0.0 { return none }
  Point { x: try round_to_step(@x / @w), y: try round_to_step(@y / @w) }
}

pub fn round_to_step(ticks: F64) -> Coordinate? {
  max_steps = max_coordinate / ticks_per_step
  steps = try (ticks / F64(ticks_per_step)).round().to_int(-max_steps, max_steps)
  steps * ticks_per_step
}

// Whether the two pairs alternate around this center, clearly enough to be certified.
fn Center.sees_alternating(self, outer: Pair, inner: Pair) -> Bool {
  printed = @nearest_step() else return false
  goes_around(printed, outer.p, inner.p, outer.q, inner.q)
    or goes_around(printed, outer.p, inner.q, outer.q, inner.p)
}

// An outer pair and an inner pair, as seen from the center where their bisectors cross.
data Crossing {
  gap: F64,          // the gap that those four points need by themselves
  alternates: Bool,  // whether they could certify a zone
}

// Two circles around a center, which are given by their heights.
pub type Ring {
  pub readonly center: Center,
  low: F64,
  high: F64,
  crossing: Crossing? = none,  // the two pairs that chose the center, if any did
}

// Returns the ring whose circles pass through these points.
pub fn Ring.new(center: Center, nearest: Point, farthest: Point) -> Ring {
  Ring { center, low: center.height(nearest), high: center.height(farthest) }
}

pub fn Ring.gap(self) -> F64 { @high - @low }

// Returns the same ring, knowing that its center is where these pairs' bisectors cross.
pub fn Ring.chosen_by(self, outer: Pair, inner: Pair) -> Ring {
  gap = Ring(@center, inner.p, outer.p).gap()
  Ring { ..self, crossing: Crossing { gap, alternates: @center.sees_alternating(outer, inner) } }
}

// Whether its own four points are on its circles, and alternate. Such a ring can be certified.
pub fn Ring.is_pinned(self) -> Bool {
  @crossing is some(crossing) and crossing.alternates and @gap() <= crossing.gap + slack
}

// The best ring has the lowest score. Two radii at one angle can make the gap almost level over a
// whole region, where rounding would pick the winner. So a pinned ring wins any tie.
pub fn Ring.score(self) -> F64 {
  if @is_pinned() { @gap() } else { @gap() + slack }
}

fn Ring.widen(edit self, point: Point) {
  height = @center.height(point)
  @low = min(@low, height)
  @high = max(@high, height)
}

// Whether widening has taken a circle clear of its pair. The center then can't be the best,
// whatever other points join.
fn Ring.has_outgrown(self, pairs_gap: F64) -> Bool { @gap() > pairs_gap + clear_margin }

// Returns the ring widened to hold the point, or none if it could then never be the best.
pub fn Ring.holding(self, point: Point) -> Ring? {
  var ring = self
  ring.widen(point)
  if @crossing is some(crossing) and ring.has_outgrown(crossing.gap) { none } else { ring }
}

// The best ring has a pair of points on each circle, so its center is where their bisectors cross.
// Returns the ring around that center that holds the points, or none if it could never be the best.
pub fn ring_through(outer: Pair, inner: Pair, points: [Point]) -> Ring? {
  var ring = Ring(try bisector(inner).crossing(bisector(outer)), inner.p, outer.p)
  pairs_gap = ring.gap()
  for point in points {
    ring.widen(point)
    if ring.has_outgrown(pairs_gap) { return none }
  }

  // This comes last, since it's slow and most rings don't get this far.
  ring.chosen_by(outer, inner)
}

// The best band has a pair on one edge, so its center is where their bisector meets the horizon.
// There's just one for each pair, so none is ever ruled out.
pub fn band_along(pair: Pair, points: [Point]) -> Ring {
  center = bisector(pair).crossing(horizon) else panic("a bisector isn't the horizon")
  var band = Ring(center, pair.p, pair.p)
  for point in points { band.widen(point) }
  band
}
