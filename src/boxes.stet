// Finds the nearest point to a center without looking at most of the others.
//
// The points are halved again and again, and each run of them gets a box. A box is turned to
// fit closely around a short arc of a round part.
import ./grid { Point }
import ./rings { Center }

// A run of up to this many points isn't halved.
const max_leaf = 16

// The least and the greatest that some points measure along the unit vector (x, y).
data Span { x: F64, y: F64, low: F64, high: F64 }

fn Span.new(x: F64, y: F64, points: [Point]) -> Span {
  var span = Span { x, y, low: F64.infinity(), high: -F64.infinity() }
  for point in points {
    span.low = min(span.low, span.measure(point))
    span.high = max(span.high, span.measure(point))
  }

  span
}

fn Span.measure(self, point: Point) -> F64 { @x * F64(point.x) + @y * F64(point.y) }

fn Span.length(self) -> F64 { @high - @low }

// Returns the measure in the span that's nearest to the center's.
fn Span.nearest(self, center: Center) -> F64 {
  measure = @x * center.x + @y * center.y
  if measure <= @low * center.w { return @low }
  if measure >= @high * center.w { return @high }
  measure / center.w
}

// An arc faces the origin, unless the part is far off center. It also faces square to its chord,
// unless noise has tilted that. So this tries both, and returns the thinner span.
fn radial_span(points: [Point]) -> Span {
  require points.size > 0

  (first, middle, last) = (points[0], points[points.size / 2], points[points.size - 1])
  spans = [(middle.x, middle.y), (last.y - first.y, first.x - last.x)].map(((x, y)) => {
    angle = F64(y).atan2(F64(x))
    Span(angle.cos(), angle.sin(), points)
  })

  spans.min_by(span => span.length()) else never
}

type Contents = few(List<Point>) | halves(Boxes, Boxes)

pub type Boxes { radial: Span, across: Span, contents: Contents }

// This reorders the points.
pub fn Boxes.new(edit points: [Point]) -> Boxes {
  require points.size > 0

  radial = radial_span(points)
  across = Span(-radial.y, radial.x, points)
  if points.size <= max_leaf { return Boxes { radial, across, contents: :few(copy points) } }

  longer = if radial.length() > across.length() { radial } else { across }
  points.sort_by(point => longer.measure(point))
  middle = points.size / 2
  first = Boxes(edit points[..middle])
  Boxes { radial, across, contents: :halves(first, Boxes(edit points[middle..])) }
}

// No point in the box has a smaller height, apart from a tick or so of rounding.
fn Boxes.least_height(self, center: Center) -> F64 {
  (u, v) = (@radial.nearest(center), @across.nearest(center))
  center.height_at(u * @radial.x + v * @across.x, u * @radial.y + v * @across.y)
}

// The guess is any one of the points. A good one saves time.
pub fn Boxes.nearest(self, center: Center, guess: Point) -> Point {
  var nearest = guess, low = center.height(guess)
  @improve(center, edit nearest, edit low)
  nearest
}

// Replaces `nearest` and its height, `low`, if a point in the box is nearer.
fn Boxes.improve(self, center: Center, edit nearest: Point, edit low: F64) {
  match @contents {
    :few(points) => for point in points {
      height = center.height(point)
      if height < low {
        nearest = point
        low = height
      }
    }
    :halves(first, second) => {
      // A half is skipped if it can't hold a nearer point. The likelier one goes first, since what
      // it finds often lowers `low` enough to skip the other. Both orders are written out, as
      // putting the halves in variables makes this much slower.
      (a, b) = (first.least_height(center), second.least_height(center))
      if a <= b {
        if a < low { first.improve(center, edit nearest, edit low) }
        if b < low { second.improve(center, edit nearest, edit low) }
      } else {
        if b < low { second.improve(center, edit nearest, edit low) }
        if a < low { first.improve(center, edit nearest, edit low) }
      }
    }
  }
}
