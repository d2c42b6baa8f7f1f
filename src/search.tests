import big { Integer }
import random
import ./certificate { certify }
import ./grid { Coordinate, max_coordinate }
import ./pairs { Pair }
import ./rings { round_to_step }
import ./zone { Circle, Zone }

// About the size of a real part on the grid, in ticks.
const unit = 1e14

fn at(x: F64, y: F64) -> Point {
  Point {
    x: (x * unit).round().to_int_clamped(-1 << 50, 1 << 50),
    y: (y * unit).round().to_int_clamped(-1 << 50, 1 << 50),
  }
}

fn plain_gap(points: [Point], x: F64, y: F64) -> F64 {
  distances = points.map(point => (F64(point.x) - x).hypot(F64(point.y) - y))
  (distances.max() else never) - (distances.min() else never)
}

// Slides a center downhill, in smaller and smaller moves, and returns the gap where it stops. This
// knows nothing of bisectors or working sets.
fn downhill_gap(points: [Point], start: Point) -> F64 {
  var x = F64(start.x), y = F64(start.y), gap = plain_gap(points, x, y), stride = unit
  for round in 0..40 {
    for turn in 0..16 {
      angle = F64(round * 16 + turn) * 2.4
      (next_x, next_y) = (x + stride * angle.cos(), y + stride * angle.sin())
      next_gap = plain_gap(points, next_x, next_y)
      if next_gap < gap {
        x = next_x
        y = next_y
        gap = next_gap
      }
    }

    stride *= 0.6
  }

  gap
}

// Returns the width of the narrowest straight band that holds the points.
fn band_width(points: [Point]) -> F64 {
  var width = F64.infinity()
  for p in points {
    for q in points.filter(point => point != p) {
      (dx, dy) = (F64(q.x - p.x), F64(q.y - p.y))
      offsets = points.map(point => (F64(point.x) * dy - F64(point.y) * dx) / dx.hypot(dy))
      width = min(width, (offsets.max() else never) - (offsets.min() else never))
    }
  }

  width
}

test "finds the center of a perfect circle" {
  points = [at(4.0, 2.0), at(-2.0, 2.0), at(1.0, 5.0), at(1.0, -1.0)]
  expect best_center(points) == at(1.0, 2.0)
  expect best_center(points[..3]) == at(1.0, 2.0)
}

// Four alternating points pin the ring. The others crowd one side, which would pull a least-squares
// center away, and the origin may be so far off that a linear approximation would be too.
test "finds a planted center" (seed: u32) {
  var rng = random.new(seed)
  (x, y) = (F64(rng.between(-30, 30)) / 10.0, F64(rng.between(-30, 30)) / 10.0)
  gap = 0.5 * 0.1.powi(rng.below(7))
  var points = List<Point>()
  for i in 0..4 + rng.below(100) {
    angle = if i < 4 { F64(i) * 1.5 + rng.float() } else { rng.float() * 3.0 }
    radius = 4.0 + gap * if i < 4 { F64(i % 2) } else { rng.float() }
    points.push(at(x + radius * angle.cos(), y + radius * angle.sin()))
  }

  rng.shuffle(edit points)
  expect best_center(points) == at(x, y)
}

// Scattered points have many locally best centers. On a coarse lattice they also have ties,
// repeats and straight rows.
test "no other center gives a thinner ring" (seed: u32, is_coarse: Bool) {
  var rng = random.new(seed)
  side = if is_coarse { 2 } else { 1000 }
  points = List.filled_by(
    4 + rng.below(8),
    _ => at(F64(rng.between(-side, side)) / F64(side), F64(rng.between(-side, side)) / F64(side)),
  )
  gap = if best_center(points) is some(center) {
    plain_gap(points, F64(center.x), F64(center.y))
  } else {
    // A circle around a center that's off the grid bends less than this across the points.
    band_width(points) - unit / 1000.0
  }

  expect gap <= band_width(points) + 1500.0
  for x in -1..=1 {
    for y in -1..=1 {
      expect gap <= downhill_gap(points, at(F64(x), F64(y))) + 1500.0
    }
  }
}

test "points in a row, or in a straight band, have no center" {
  expect best_center([at(1.0, -1.0), at(1.0, 0.0), at(1.0, 2.0), at(1.0, 3.0)]) is none

  band = [-3.0, 0.0, 3.0].flat_map(y => [at(0.9, y), at(1.1, y)])
  expect best_center(band + [at(0.9, 1.0), at(1.1, -1.0)]) is none
}

// The model: the thinnest ring has two points on each circle, so it tries every center that's
// equally far from one pair of points and from another. It has no working set, rules out no pair,
// and uses integers of any size, so it's right to 3 ticks however the bisectors cross.

fn every_center(points: [Point]) -> List<(Integer, Integer)> {
  // Each of these is (a, b, c), for the centers where a * x + b * y == c.
  var lines = List<(Integer, Integer, Integer)>()
  for i, p in points {
    for q in points[..i] {
      c = i128(p.x) * p.x + i128(p.y) * p.y - i128(q.x) * q.x - i128(q.y) * q.y
      lines.push(
        (Integer.from_int(2 * (p.x - q.x)), Integer.from_int(2 * (p.y - q.y)), Integer.from_i128(c))
      )
    }
  }

  var centers = List<(Integer, Integer)>()
  for i, (a, b, c) in lines {
    for (d, e, f) in lines[..i] {
      determinant = a.mul(e).sub(b.mul(d))
      x = c.mul(e).sub(b.mul(f)).div_rounded(determinant, :half_even) else continue
      y = a.mul(f).sub(c.mul(d)).div_rounded(determinant, :half_even) else never
      centers.push((x, y))
    }
  }

  centers
}

// The least gaps for the centers that are on the grid, and for those beyond it or infinitely far.
data LeastGaps { near: F64, far: F64 }

fn least_gaps(points: [Point]) -> LeastGaps {
  var least = LeastGaps { near: F64.infinity(), far: band_width(points) }
  for (x, y) in every_center(points) {
    edit gap = if is_on_grid(x) and is_on_grid(y) { least.near } else { least.far }
    gap = min(gap, exact_gap(points, x, y))
  }

  least
}

fn is_on_grid(coordinate: Integer) -> Bool {
  coordinate.abs().compare(Integer.from_int(max_coordinate)) <= 0
}

fn exact_gap(points: [Point], x: Integer, y: Integer) -> F64 {
  var squares =
    points.map(point => x.sub_int(point.x).pow(2).add(y.sub_int(point.y).pow(2)).magnitude)
  squares.sort_with((a, b) => a.compare(b) < 0)
  gap = squares[squares.size - 1].sqrt().checked_sub(squares[0].sqrt()) else never
  gap.to_integer().to_float() else never
}

// So few points never fill the working set, so this tries the walk by itself too.
fn expect_thinnest(points: [Point]) {
  least = least_gaps(points)
  expect_least(best_center(points), points, least)
  if points.any(q => points.any(point => Pair(points[0], q).cross(point) != 0)) {
    expect_least(walk.thinnest_ring(points).center.nearest_step(), points, least)
  }
}

fn expect_least(found: Point?, points: [Point], least: LeastGaps) {
  if found is some(center) {
    gap = exact_gap(points, Integer.from_int(center.x), Integer.from_int(center.y))

    // Rounding the center to a step moves it up to 708 ticks, and each circle may lose that much.
    // The lower limit checks the model, which would pass anything if it missed the best center.
    expect -5.0 <= gap - min(least.near, least.far) <= 1450.0
  } else {
    expect least.far <= least.near + 30.0
  }
}

type Shape =
  | scattered  // with many locally best centers
  | lattice    // with ties, repeats and straight rows
  | round
  | short_arc  // whose best center may be far away
  | twins      // where each outer contact is almost straight behind an inner one
  | wild       // a perfect circle but for one point, so that rings all around it nearly tie

fn draw(shape: Shape, seed: Int) -> List<Point> {
  var rng = random.new(seed)
  (x, y) = (rng.float() * 6.0 - 3.0, rng.float() * 6.0 - 3.0)
  gap = 0.1.pow(1.0 + rng.float() * 7.0)
  var points = List<Point>()
  for i in 0..rng.between(4, 8) {
    (angle, depth) = (rng.float() * 6.3, rng.float() * gap)
    match shape {
      :scattered => points.push(at(rng.float() * 14.0 - 7.0, rng.float() * 14.0 - 7.0))
      :lattice => points.push(at(F64(rng.between(-2, 2)), F64(rng.between(-2, 2))))
      :round => points.push(around(x, y, angle, 5.0 + depth))
      :short_arc => points.push(around(x, y, angle * gap.sqrt(), 5.0 + depth))
      :wild => points.push(around(x, y, angle, if i == 0 { 7.0 * gap.pow(0.3) } else { 1.0 }))
      :twins => {
        points.push(around(x, y, angle, if i < 2 { 5.0 } else { 5.0 + depth }))
        if i < 2 {
          points.push(around(x, y, angle + (depth - gap / 2.0) / 100.0, 5.0 + gap))
        }
      }
    }
  }

  rng.shuffle(edit points)
  points
}

fn around(x: F64, y: F64, angle: F64, radius: F64) -> Point {
  at(x + radius * angle.cos(), y + radius * angle.sin())
}

test "the ring is as thin as any that's found by trying every center" (seed: u32) {
  for shape in Shape.all { expect_thinnest(draw(shape, seed)) }
}

// Each of these was once given a ring that was several steps too wide.
test "the center is right even where the bisectors are nearly parallel" {
  expect_thinnest(draw(:twins, 64))

  readings = [
    (135.26474932652903, 9.651969932548198),
    (135.26439225705653, 9.65656201574366),
    (-88.55664313959538, 3.671665705555473),
    (-88.53105829089327, 3.675955171076946),
    (73.76467187562876, 7.205866663482882),
    (167.0367327828019, 8.982320427122003),
  ]
  expect_thinnest(readings.map(((angle, radius)) => around(0.0, 0.0, angle.to_radians(), radius)))
}

fn can_certify(center: Point, points: [Point], tolerance: Int = 100 * ticks_per_step) -> Bool {
  certify(Zone.around(center, points), points, tolerance) is not none
}

fn printed(coordinate: Integer) -> Coordinate {
  round_to_step(coordinate.to_float() else never) else never
}

// A gauge that goes around twice makes many centers tie, and only some of them can be certified.
test "if any thinnest ring can be certified, the one that's found can" (seed: u32) {
  var rng = random.new(seed)
  start = rng.float() * 6.3
  points = List.filled_by(8, i => {
    around(0.0, 0.0, start + F64(i % 4) * 90.0.to_radians(), 5.0 + F64(rng.below(4)) * 1e-5)
  })

  least = least_gaps(points).near
  is_possible = every_center(points).any(((x, y)) => {
    exact_gap(points, x, y) <= least + 2.0
      and can_certify(Point { x: printed(x), y: printed(y) }, points)
  })

  expect can_certify(best_center(points) else never, points) or not is_possible
}

// Any other ring could be made thinner by moving its center, if only by far less than a tick.
fn has_two_on_each_circle(center: Point, points: [Point]) -> Bool {
  zone = Zone.around(center, points)
  Circle.all.all(circle => zone.contacts(circle, points, 3 * ticks_per_step).size >= 2)
}

// The first and last readings are at one angle, and make up the gap. A certificate may then need a
// point that's only within the tolerance of its circle.
test "if a tied ring can be certified at some tolerance, the one that's found can" (seed: u32) {
  var rng = random.new(seed)
  (count, start) = (rng.between(5, 9), rng.float() * 6.3)
  (jump_at, jump) = (rng.between(1, count), rng.choice([-1e-6, 1e-6]) else never)
  points = List.filled_by(count + 1, i => {
    angle = start + (360.0 * F64(i % count) / F64(count)).to_radians()
    around(0.0, 0.0, angle, if i < jump_at { 5.0 } else { 5.0 + jump })
  })

  least = least_gaps(points).near
  tied = every_center(points)
    .filter(((x, y)) => exact_gap(points, x, y) <= least + 2.0)
    .map(((x, y)) => Point { x: printed(x), y: printed(y) })
    .filter(center => has_two_on_each_circle(center, points))
  found = best_center(points) else never
  for tenths in 1..=10 {
    tolerance = tenths * 10_000_000
    is_possible = tied.any(center => can_certify(center, points, tolerance))
    expect can_certify(found, points, tolerance) or not is_possible
  }
}

// The test's time limit is part of what it checks.
test "a round part with a few wild readings gets its thinnest ring, in seconds" (seed: u32) {
  var rng = random.new(seed)
  (count, noise) = (rng.between(200, 400), rng.choice([0.0, 1e-9, 1e-5]) else never)
  var points = List.filled_by(count, i => {
    around(0.0, 0.0, (360.0 * F64(i) / F64(count)).to_radians(), 1.0 + noise * F64(rng.below(3)))
  })

  for _ in 0..rng.between(1, 3) {
    points.push(around(0.0, 0.0, rng.float() * 6.3, 10.0.powi(rng.between(-6, 1))))
  }

  center = best_center(points)
  gap = center.map(found => plain_gap(points, F64(found.x), F64(found.y))) else band_width(points)
  for start in [at(0.0, 0.0), points[0], points[count / 2], points[count]] {
    expect gap <= downhill_gap(points, start) + 1500.0
  }
}

test "the walk finds as thin a ring as the working set does, in any order" (seed: u32) {
  var rng = random.new(seed)
  (count, noise) = (rng.between(20, 150), rng.choice([0.0, 1e-9, 1e-5, 0.3]) else never)
  (offset, arc) = (rng.choice([0.0, 0.1]) else never, rng.choice([200.0, 360.0, 720.0]) else never)
  var points = List.filled_by(count, i => {
    around(offset, 0.0, (arc * F64(i) / F64(count)).to_radians(), 1.0 + noise * F64(rng.below(3)))
  })

  for _ in 0..rng.below(3) {
    points.push(around(0.0, 0.0, rng.float() * 6.3, rng.choice([0.1, 1.1, 3.0, 10.0]) else never))
  }

  ring = walk.thinnest_ring(points)
  (nearest, farthest) = ring.center.extremes(points)
  expect ring.gap().is_near(ring.center.height(farthest) - ring.center.height(nearest), 3.0)
  expect ring.gap() <= band_width(points) + 15.0
  if best_center(points) is some(center) {
    gap = exact_gap(points, Integer.from_int(center.x), Integer.from_int(center.y))
    expect -15.0 <= gap - ring.gap() <= 1450.0
  }

  rng.shuffle(edit points)
  expect walk.thinnest_ring(points).center == ring.center
}
