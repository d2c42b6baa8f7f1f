// Finds all the pairs of points that could share a zone's outer circle, in n log n time.
//
// They're the sides of triangles that tile the points' convex hull, so that each triangle's circle
// holds every point: the farthest-point Delaunay triangulation. Every decision here is exact.
import big { Integer }
import random
import ./grid { Point }
import ./pairs { Pair, narrowed }

// The points mustn't all be in a row. If four or more share a circle, this gives just enough of
// their pairs to reach its center.
pub fn outer_pairs(points: [Point]) -> List<Pair> {
  corners = convex_hull(points)
  apexes = triangulate(corners)
  var pairs = List<Pair>()
  for (a, b) in apexes.keys().sorted() {
    if a > b and apexes.has((b, a)) { continue }

    // Only the triangles on either side limit a pair's circles.
    beside = [(a, b), (b, a)].filter_map(side => apexes.get(side).map(i => corners[i]))
    pair = narrowed(Pair(corners[a], corners[b]), :outer, beside)
    pairs.push(pair else panic("a triangle's circle holds every point"))
  }

  pairs
}

// Returns the corners, counterclockwise.
fn convex_hull(points: [Point]) -> List<Point> {
  sorted = points.sorted_by(point => (point.x, point.y))
  half_hull(sorted) + half_hull(sorted.reversed())
}

// This leaves out the last corner, with which the other half starts.
fn half_hull(sorted: [Point]) -> List<Point> {
  var corners = List<Point>()
  for point in sorted {
    while corners.last_items(2) is [a, b] and Pair(a, b).cross(point) <= 0 { _ = corners.pop() }
    corners.push(point)
  }

  _ = corners.pop()
  corners
}

// Returns the third corner of the triangle that's to the left of each side. By Chew's method, the
// corners join one at a time, and each replaces the triangles whose circles leave it out.
fn triangulate(corners: [Point]) -> Map<(Int, Int), Int> {
  var apexes = Map<(Int, Int), Int>()
  for (before, new, after) in reverse cut_corners(corners.size) {
    var sides: List<(Int, Int)> = [(after, before)]
    while sides.pop() is some((a, b)) {
      if apexes.get((b, a)) is some(c)
          and is_outside(Pair(corners[a], corners[b]), corners[new], corners[c]) {
        for side in [(b, a), (a, c), (c, b)] { _ = apexes.swap_remove(side) }
        sides.extend([(a, c), (c, b)])
      } else {
        apexes[(a, b)] = new
        apexes[(b, new)] = a
        apexes[(new, a)] = b
      }
    }
  }

  apexes
}

// Cuts all but two corners off a polygon, and returns each between its neighbors at the time. They
// go in a shuffled order, so that few triangles get replaced, whatever the polygon's shape.
fn cut_corners(count: Int) -> List<(Int, Int, Int)> {
  require count >= 3

  var order = List.filled_by(count, i => i), rng = random.new(0)
  rng.shuffle(edit order)

  var previous = List.filled_by(count, i => (i + count - 1) % count)
  var next = List.filled_by(count, i => (i + 1) % count)
  var cuts = List<(Int, Int, Int)>()
  for corner in order[2..] {
    (before, after) = (previous[corner], next[corner])
    next[before] = after
    previous[after] = before
    cuts.push((before, corner, after))
  }

  cuts
}

// Whether the point is outside the circle through the pair and an apex that's to their left.
fn is_outside(pair: Pair, apex: Point, point: Point) -> Bool {
  (a, b, c, d) = (pair.dot(point), pair.cross(apex), pair.dot(apex), pair.cross(point))
  (left, right) = (F64(a) * F64(b), F64(c) * F64(d))
  if (left - right).abs() > 8.0 * F64.epsilon() * left.abs() { return left > right }

  exact_product(a, b).compare(exact_product(c, d)) > 0
}

fn exact_product(a: i128, b: i128) -> Integer { Integer.from_i128(a).mul(Integer.from_i128(b)) }
