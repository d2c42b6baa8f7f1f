import random
import ./grid { Scale }

// The center may be inside the part, outside it or infinitely far away.
test "finds a point as near as any" (seed: u32) {
  var rng = random.new(seed)
  (noise, offset) = (rng.choice([0.0, 1e-4, 60.0]) else never, rng.choice([0.0, 15.0]) else never)
  var points = List.filled_by(rng.between(1, 500), _ => {
    degrees = rng.float() * 360.0
    radius = 80.0 + offset * degrees.to_radians().cos() - noise * rng.float()
    Scale.fitting(99.0).point(degrees, radius)
  })

  boxes = Boxes(edit points)
  for w in [1e6, 10.0, 1.0, 0.1, 1e-6, 0.0] {
    center = Center { x: (rng.float() - 0.5) * 2e15, y: (rng.float() - 0.5) * 2e15, w }
    least = points.map(point => center.height(point)).min() else never
    found = boxes.nearest(center, points[0])
    expect points.has(found) and center.height(found) <= least + 1.0
  }
}
