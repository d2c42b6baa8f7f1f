import ./grid { Scale }
import ./pairs { add_point }

// Returns the pair's points and the range of its circles, the same whichever point comes first.
fn outline(pair: Pair) -> (Point, Point, F64, F64) {
  if (pair.p.x, pair.p.y) < (pair.q.x, pair.q.y) { return (pair.p, pair.q, pair.low, pair.high) }
  (pair.q, pair.p, -pair.high, -pair.low)
}

// A perfect part's points nearly share a circle. A lattice's often do, and have repeats and rows.
test "finds the pairs that adding the points one at a time does" (seed: u32) {
  var rng = random.new(seed)
  (count, noise) = (rng.between(3, 60), rng.choice([0.0, 1e-9, 0.01, 20.0]) else never)
  part = List.filled_by(count, i => {
    Scale.fitting(99.0).point(360.0 * F64(i) / F64(count), 99.0 - noise * rng.float())
  })

  var lattice = List.filled_by(count, _ => Point { x: rng.between(-3, 3), y: rng.between(-3, 3) })
  lattice.extend([Point { x: 0, y: 0 }, Point { x: 1, y: 0 }, Point { x: 0, y: 1 }])

  for points in [part, lattice] {
    different = Set.of(points).keys()
    var model = List<Pair>()
    for i, point in different { add_point(edit model, :outer, different[..i], point) }

    (found, expected) = (outer_pairs(points).map(outline), model.map(outline))
    expect found.size == 2 * convex_hull(points).size - 3
    expect found.all(pair => expected.any(other => is_same(pair, other)))

    // A pair that has only one circle may be left out.
    expect expected.all(
      pair => is_close(pair.2, pair.3) or found.any(other => is_same(pair, other))
    )
  }
}

fn is_same(a: (Point, Point, F64, F64), b: (Point, Point, F64, F64)) -> Bool {
  a.0 == b.0 and a.1 == b.1 and is_close(a.2, b.2) and is_close(a.3, b.3)
}

fn is_close(a: F64, b: F64) -> Bool { a.atan().is_near(b.atan(), 2e-15) }

test "a point that's outside a circle by far less than a tick is outside it" {
  r = 1_000_000_000_000_000
  (pair, apex) = (Pair(Point { x: -r, y: 0 }, Point { x: 0, y: -r }), Point { x: 0, y: r })
  expect is_outside(pair, apex, Point { x: r, y: 1 })
  expect not is_outside(pair, apex, Point { x: r, y: 0 })
}
