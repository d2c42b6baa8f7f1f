import random

// About the size of a real part on the grid, in ticks.
const unit = 1e14

fn at(x: F64, y: F64) -> Point {
  Point {
    x: (x * unit).round().to_int_clamped(-1 << 50, 1 << 50),
    y: (y * unit).round().to_int_clamped(-1 << 50, 1 << 50),
  }
}

fn plain_gap(points: [Point], x: F64, y: F64) -> F64 {
  distances = points.map(point => (F64(point.x) - x).hypot(F64(point.y) - y))
  (distances.max() else never) - (distances.min() else never)
}

// Slides a center downhill, in smaller and smaller moves, and returns the gap where it stops. This
// knows nothing of bisectors or working sets.
fn downhill_gap(points: [Point], start: Point) -> F64 {
  var x = F64(start.x), y = F64(start.y), gap = plain_gap(points, x, y), stride = unit
  for round in 0..40 {
    for turn in 0..16 {
      angle = F64(round * 16 + turn) * 2.4
      (next_x, next_y) = (x + stride * angle.cos(), y + stride * angle.sin())
      next_gap = plain_gap(points, next_x, next_y)
      if next_gap < gap {
        x = next_x
        y = next_y
        gap = next_gap
      }
    }

    stride *= 0.6
  }

  gap
}

// Returns the width of the narrowest straight band that holds the points.
fn band_width(points: [Point]) -> F64 {
  var width = F64.infinity()
  for p in points {
    for q in points.filter(point => point != p) {
      (dx, dy) = (F64(q.x - p.x), F64(q.y - p.y))
      offsets = points.map(point => (F64(point.x) * dy - F64(point.y) * dx) / dx.hypot(dy))
      width = min(width, (offsets.max() else never) - (offsets.min() else never))
    }
  }

  width
}

test "finds the center of a perfect circle" {
  points = [at(4.0, 2.0), at(-2.0, 2.0), at(1.0, 5.0), at(1.0, -1.0)]
  expect best_center(points) == at(1.0, 2.0)
  expect best_center(points[..3]) == at(1.0, 2.0)
}

// Four alternating points pin the ring. The others crowd one side, which would pull a least-squares
// center away, and the origin may be so far off that a linear approximation would be too.
test "finds a planted center" (seed: u32) {
  var rng = random.new(seed)
  (x, y) = (F64(rng.between(-30, 30)) / 10.0, F64(rng.between(-30, 30)) / 10.0)
  gap = 0.5 * 0.1.powi(rng.below(7))
  var points = List<Point>()
  for i in 0..4 + rng.below(100) {
    angle = if i < 4 { F64(i) * 1.5 + rng.float() } else { rng.float() * 3.0 }
    radius = 4.0 + gap * if i < 4 { F64(i % 2) } else { rng.float() }
    points.push(at(x + radius * angle.cos(), y + radius * angle.sin()))
  }

  rng.shuffle(edit points)
  expect best_center(points) == at(x, y)
}

// Scattered points have many locally best centers. On a coarse lattice they also have ties,
// repeats and straight rows.
test "no other center gives a thinner ring" (seed: u32, is_coarse: Bool) {
  var rng = random.new(seed)
  side = if is_coarse { 2 } else { 1000 }
  points = List.filled_by(
    4 + rng.below(8),
    _ => at(F64(rng.between(-side, side)) / F64(side), F64(rng.between(-side, side)) / F64(side)),
  )
  gap = if best_center(points) is some(center) {
    plain_gap(points, F64(center.x), F64(center.y))
  } else {
    // A circle around a center that's off the grid bends less than this across the points.
    band_width(points) - unit / 1000.0
  }

  expect gap <= band_width(points) + 1500.0
  for x in -1..=1 {
    for y in -1..=1 {
      expect gap <= downhill_gap(points, at(F64(x), F64(y))) + 1500.0
    }
  }
}

test "points in a row, or in a straight band, have no center" {
  expect best_center([at(1.0, -1.0), at(1.0, 0.0), at(1.0, 2.0), at(1.0, 3.0)]) is none

  band = [-3.0, 0.0, 3.0].flat_map(y => [at(0.9, y), at(1.1, y)])
  expect best_center(band + [at(0.9, 1.0), at(1.1, -1.0)]) is none
}
