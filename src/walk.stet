// Finds the thinnest ring around all the points at once, however many others nearly tie with it.
//
// The best center is on the bisector of some outer pair, so this walks along each of those. The gap
// has no dip on a leg where one point stays the nearest, since the centers that put that point more
// than a given depth inside the outer circle make a convex region. So it only has to stop at the
// ends, and where the nearest point changes.
import ./boxes { Boxes }
import ./grid { Point }
import ./hull { outer_pairs }
import ./pairs { Pair }
import ./rings { Center, Ring }

// The center that's at t along a pair's bisector, and the point that's nearest to it.
data Stop { t: F64, nearest: Point }

type Walk { boxes: Boxes, best: Ring? = none }

// The points mustn't all be in a row.
pub fn thinnest_ring(points: [Point]) -> Ring {
  require points.size > 0

  // Sorting them keeps the file's order from settling any tie. See the top of search.stet.
  var sorted = points.sorted_by(point => (point.x, point.y))
  sorted.dedup()

  pairs = outer_pairs(sorted)
  var walk = Walk { boxes: Boxes(edit sorted) }, guess = sorted[0]
  for outer in pairs {
    start = walk.stop(outer, outer.low, guess)
    walk.between(outer, start, walk.stop(outer, outer.high, start.nearest))
    guess = start.nearest
  }

  walk.best else panic("a hull has sides")
}

// Stops wherever the nearest point changes, unless the ring there couldn't be the best.
fn Walk.between(edit self, outer: Pair, start: Stop, end: Stop) {
  var legs: List<(Stop, Stop)> = [(start, end)]
  while legs.pop() is some((from, to)) {
    inner = Pair(from.nearest, to.nearest)
    t = outer.crossing(inner) else continue
    if not (from.t < t < to.t) { continue }

    // Between the leg's ends, these two points alone need at least this gap.
    if not @would_win(Ring(Center.along(outer, t), inner.p, outer.p).gap()) { continue }

    middle = @stop(outer, t, inner.p, inner)
    legs.extend([(from, middle), (middle, to)])
  }
}

// Tries the ring around one center. `inner` is the pair whose bisector crosses there, if any.
fn Walk.stop(edit self, outer: Pair, t: F64, guess: Point, inner: Pair? = none) -> Stop {
  center = Center.along(outer, t)
  nearest = @boxes.nearest(center, guess)
  var ring = Ring(center, nearest, outer.p)
  if inner is some(pair) { ring = ring.chosen_by(outer, pair) }
  if @would_win(ring.score()) { @best = ring }
  Stop { t, nearest }
}

fn Walk.would_win(self, score: F64) -> Bool {
  best = @best else return true
  score < best.score()
}
