// Finds the center of the thinnest ring, anywhere in the plane.
//
// A working set of a few points usually finds it. But one wild reading can make rings all around
// the part nearly tie, and then most of the points would have to join. So a working set that fills
// up is given up, for a walk over all of them.
//
// Several rings may be as thin as each other. The choice among them is made in this order:
// 1. A pinned ring, whose own four points certify it, beats one that isn't. `Ring.score` sees to
//    that, for the working set and the walk alike.
// 2. If the working set's best ring isn't pinned, other contacts may still certify one of the tied
//    rings, so `easiest_to_certify` tries each. The walk keeps only its best ring, and skips this.
// 3. Otherwise the first ring that's met wins. The file's order mustn't decide which that is. So
//    `Center.extremes`, which picks the working set's points, settles its own ties by where the
//    points are, and the walk sorts the points before it starts.
import ./certificate { certify }
import ./grid { Point, is_in_whole_steps, ticks_per_step }
import ./rings { Center, Ring, slack }
import ./walk
import ./working_set { WorkingSet }
import ./zone { Zone, finest_tolerance_steps }

// Returns the center of the minimum zone, to the nearest step. Returns none if it's off the grid,
// which means that the points are nearly in a straight line.
pub fn best_center(points: [Point]) -> Point? {
  require points.size > 0

  claim if result is some(found) { is_in_whole_steps(found) }

  // The search starts from the two points that stick out most, as seen from the measuring origin.
  // If none does, the part is perfect and is centered there.
  origin = Center { x: 0.0, y: 0.0, w: 1.0 }
  (nearest, farthest) = origin.extremes(points)
  if Ring(origin, nearest, farthest).gap() <= slack { return origin.nearest_step() }

  var working = WorkingSet(nearest, farthest)
  best = working.thinnest_ring(points) else return walk.thinnest_ring(points).center.nearest_step()

  center = try best.center.nearest_step()
  if best.is_pinned() { return center }
  easiest_to_certify(working.tied_centers(center, best.gap(), points), points)
}

// Returns the center that can be certified at the finest tolerance. That one serves at any
// tolerance at which another would, so the user's own needn't change the zone.
fn easiest_to_certify(centers: [Point], points: [Point]) -> Point {
  require centers.size > 0, points.size > 0

  claim centers.has(result)

  var zones = centers.map(center => Zone.around(center, points))
  var too_fine = finest_tolerance_steps * ticks_per_step - 1, enough = zones[0].gap()
  while zones.size > 1 and enough - too_fine > 1 {
    invariant every zone in zones { centers.has(zone.center) }

    tolerance = (too_fine + enough) / 2
    certified = zones.filter(zone => certify(zone, points, tolerance) is not none)
    if certified.is_empty() {
      too_fine = tolerance
    } else {
      enough = tolerance
      zones = certified
    }
  }

  zones[0].center
}
