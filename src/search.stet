// Finds the center of the thinnest ring, anywhere in the plane.
//
// A few of the points, the working set, are solved completely, by trying every place where their
// best center could be. No ring around all the points can be thinner than that one. So if it holds
// them all it's the answer, and otherwise the points that stick out most join the working set.
import ./certificate { goes_around }
import ./grid { Coordinate, Point, max_coordinate, ticks_per_step }
import ./pairs { Pair, add_point }

// Gaps that differ by no more than this many ticks are equal, as far as floats can tell.
const slack = 10.0

// The center (x / w, y / w), where w >= 0. When w is 0 it's infinitely far away, and its ring is a
// straight band. A working set's best ring can be such a band even if the part is round.
data Center { x: F64, y: F64, w: F64 }

// The centers for which a * x + b * y + c * w == 0.
data Line { a: F64, b: F64, c: F64 }

// The centers that are infinitely far away.
const horizon = Line { a: 0.0, b: 0.0, c: 1.0 }

// The centers that are equally far from two different points.
fn bisector(pair: Pair) -> Line {
  (p, q) = (pair.p, pair.q)
  a = F64(p.x - q.x)
  b = F64(p.y - q.y)
  Line { a, b, c: -(a * F64(p.x + q.x) + b * F64(p.y + q.y)) / 2.0 }
}

// Returns none if the lines are the same.
fn Line.crossing(self, other: Line) -> Center? {
  x = determinant(@b, @c, other.b, other.c)
  y = determinant(@c, @a, other.c, other.a)
  w = determinant(@a, @b, other.a, other.b)
  if x == 0.0 and y == 0.0 and w == 0.0 { return none }
  if w < 0.0 { Center { x: -x, y: -y, w: -w } } else { Center { x, y, w } }
}

// Returns a * d - b * c, by Kahan's method, which is right to the last digit or two. For lines that
// are nearly parallel the products nearly cancel, and their rounding would put the crossing many
// steps away from either line.
fn determinant(a: F64, b: F64, c: F64, d: F64) -> F64 {
  product = b * c
  a.mul_add(d, -product) - b.mul_add(c, -product)
}

// Returns how much farther the point is from this center than the origin is. Subtracting the two
// distances would lose every digit for a distant center, so this divides their squares' difference
// by their sum.
fn Center.height(self, point: Point) -> F64 {
  (x, y) = (F64(point.x), F64(point.y))
  (dx, dy) = (x * @w - @x, y * @w - @y)
  sum = (dx * dx + dy * dy).sqrt() + (@x * @x + @y * @y).sqrt()
  if sum == 0.0 { return 0.0 }  // The point and the center are both at the origin.
  (@w * (x * x + y * y) - 2.0 * (x * @x + y * @y)) / sum
}

// Returns the gap of the ring that holds the points, or none as soon as it reaches the limit.
fn Center.gap_below(self, points: [Point], limit: F64) -> F64? {
  var low = F64.infinity(), high = -F64.infinity()
  for point in points {
    height = @height(point)
    low = min(low, height)
    high = max(high, height)
    if high - low >= limit { return none }
  }

  high - low
}

fn Center.nearest_step(self) -> Point? {
  if @w == 0.0 { return none }
  Point { x: try round_to_step(@x / @w), y: try round_to_step(@y / @w) }
}

fn round_to_step(ticks: F64) -> Coordinate? {
  max_steps = max_coordinate / ticks_per_step
  steps = try (ticks / F64(ticks_per_step)).round().to_int(-max_steps, max_steps)
  steps * ticks_per_step
}

data Fit { center: Center, gap: F64 }

// Whether the two pairs alternate around this center, clearly enough to be certified.
fn Center.sees_alternating(self, outer: Pair, inner: Pair) -> Bool {
  printed = @nearest_step() else return false
  goes_around(printed, outer.p, inner.p, outer.q, inner.q)
    or goes_around(printed, outer.p, inner.q, outer.q, inner.p)
}

type WorkingSet { points: List<Point> = [], outer: List<Pair> = [], inner: List<Pair> = [] }

fn WorkingSet.add(edit self, point: Point) {
  if @points.has(point) { return }
  add_point(edit @outer, :outer, @points, point)
  add_point(edit @inner, :inner, @points, point)
  @points.push(point)
}

// Returns the best ring for two or more points. It has a pair of them on each circle, so its center
// is where their bisectors cross. If it's a band, it has a pair on one edge, so its center is where
// their bisector meets the horizon.
//
// Two radii at one angle can make the gap almost level over a whole region, where rounding would
// pick the winner. So a ring that its pairs pin down, which can be certified, wins any tie.
fn WorkingSet.best_fit(self) -> Fit {
  var best: Fit? = none, best_score = F64.infinity()
  for inner in @inner {
    for outer in @outer {
      center = bisector(inner).crossing(bisector(outer)) else continue
      between_pairs = center.height(outer.p) - center.height(inner.p)
      if between_pairs >= best_score { continue }

      gap = center.gap_below(@points, best_score) else continue
      is_pinned = between_pairs >= gap - slack and center.sees_alternating(outer, inner)
      score = if is_pinned { gap } else { gap + slack }
      if score < best_score {
        best = Fit { center, gap }
        best_score = score
      }
    }
  }

  for pair in @inner {
    center = bisector(pair).crossing(horizon) else panic("a bisector isn't the horizon")
    best_score = center.gap_below(@points, best_score) else continue
    best = Fit { center, gap: best_score }
  }

  best else panic("any points fit in a band")
}

// Returns the center of the minimum zone, to the nearest step. Returns none if it's off the grid,
// which means that the points are nearly in a straight line.
pub fn best_center(points: [Point]) -> Point? {
  require points.size > 0

  claim if result is some(center) {
    center.x % ticks_per_step == 0 and center.y % ticks_per_step == 0
  }

  var working = WorkingSet {}
  var fit = Fit { center: Center { x: 0.0, y: 0.0, w: 1.0 }, gap: 0.0 }
  loop {
    nearest = points.min_by(point => fit.center.height(point)) else never
    farthest = points.max_by(point => fit.center.height(point)) else never
    gap = fit.center.height(farthest) - fit.center.height(nearest)
    if gap <= fit.gap + slack { return fit.center.nearest_step() }

    // At least one of these is new, or the gap would be the working set's own. So the loop ends.
    working.add(nearest)
    working.add(farthest)
    fit = working.best_fit()
  }
}
