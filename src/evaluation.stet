// Takes a part's readings to its minimum zone, or refuses them.
import ./certificate { Certificate, certifies, certify }
import ./coverage { Coverage }
import ./grid { Length, Point, Scale, max_length }
import ./lengths { Tolerance, full_tolerance }
import ./numerals { Direction }
import ./readings { Reading }
import ./search
import ./zone { Zone, holds, is_near, lists_contacts }

// Some circle passes through any three points.
pub const min_angles = 4

// Why a set of points can't fix a center.
pub type PoorSpread =
  | too_few_angles(Int)
  | narrow_angles(Coverage)  // as seen from the measuring origin
  | narrow_arc(Coverage)     // as seen from the best center
  | nearly_straight

// Contacts are positions in `points`, which has one point for each reading.
pub data Evaluation {
  scale: Scale,
  points: List<Point>,
  tolerance: Length,
  zone: Zone,
  coverage: Coverage,
  outer_contacts: List<Int>,
  inner_contacts: List<Int>,
  certificate: Certificate?,
  lost_certificate: Bool = false,  // whether it has none only because it was shortened
}

// The zone holds every point, and neither circle is more than 1.1 steps from one. It's in whole
// steps, so printing it rounds nothing. The contacts and any certificate are the zone's own.
pub spec fn is_true_of_its_points(found: Evaluation) -> Bool {
  (zone, points) = (found.zone, found.points)
  every point in points { holds(zone, point) }
    and any point in points { is_near(zone, :outer, point, 1100) }
    and any point in points { is_near(zone, :inner, point, 1100) }
    and zone.center.x % 1000 == 0
    and zone.center.y % 1000 == 0
    and zone.inner % 1000 == 0
    and zone.outer % 1000 == 0
    and lists_contacts(found.outer_contacts, zone, :outer, points, found.tolerance)
    and lists_contacts(found.inner_contacts, zone, :inner, points, found.tolerance)
    and if found.certificate is some(cited) { certifies(cited, zone, points, found.tolerance) }
}

pub fn evaluate(readings: [Reading], tolerance: Tolerance) -> Evaluation {
  // The points are the user's readings, in order, on the grid that fits the largest radius.
  claim if succeeds { result.points.size == readings.size }
  claim if succeeds {
    every i, reading in readings {
      result.points[i] == result.scale.point(reading.placed_angle(), reading.radius)
    }
  }

  claim if succeeds {
    readings.map(reading => reading.radius).max() is some(largest)
      and result.scale == Scale.fitting(largest)
  }

  // The tolerance is the user's, less any fraction of a tick, up to a limit that loses no contact.
  claim if succeeds {
    result.tolerance == result.scale.ticks(tolerance).to_int_clamped(0, max_length)
  }

  claim if succeeds { is_true_of_its_points(result) }

  // The center is the one that the search found. That it finds the best one is only tested.
  claim if succeeds { search.best_center(result.points) == result.zone.center }

  // There's no result from fewer than 4 different angles. Telling two apart is only tested.
  claim if succeeds { different_angles(readings).size >= 4 }

  // There's no result unless the swing is at most 5, both for the angles in the file and as seen
  // from the center. Working out a swing is only tested.
  claim if succeeds {
    readings.size >= 4
      and Coverage.of_angles(readings.map(reading => reading.placed_angle())).swing() <= 5.0
      and identical(result.coverage, Coverage.around(result.zone.center, result.points))
      and result.coverage.swing() <= 5.0
  }

  // Readings are refused only for a reason that's true of them.
  claim if fails :too_few_angles(count) { count == different_angles(readings).size and count < 4 }
  claim if different_angles(readings).size < 4 { fails :too_few_angles(_) }
  claim if fails :narrow_angles(seen) {
    identical(seen, Coverage.of_angles(readings.map(reading => reading.placed_angle())))
      and not (seen.swing() <= 5.0)
  }

  claim if fails :nearly_straight { search.best_center(place(readings).1) is none }
  claim if fails :narrow_arc(seen) {
    search.best_center(place(readings).1) is some(best)
      and identical(seen, Coverage.around(best, place(readings).1))
      and not (seen.swing() <= 5.0)
  }

  angles = different_angles(readings).size
  if angles < min_angles { fail PoorSpread.too_few_angles(angles) }

  coverage = Coverage.of_angles(readings.map(reading => reading.placed_angle()))
  if not coverage.is_adequate() { fail PoorSpread.narrow_angles(coverage) }

  (scale, points) = place(readings)
  fit(scale, points, full_tolerance(scale, tolerance))
}

// Finds the points' minimum zone, with its contacts and certificate.
pub fn fit(scale: Scale, take points: List<Point>, tolerance: Length) -> Evaluation {
  require points.size > 0

  claim if succeeds {
    result.scale == scale and result.points == points and result.tolerance == tolerance
  }

  claim if succeeds { is_true_of_its_points(result) }
  claim if succeeds {
    search.best_center(points) == result.zone.center
      and identical(result.coverage, Coverage.around(result.zone.center, points))
      and result.coverage.swing() <= 5.0
  }

  claim succeeds or fails :nearly_straight or fails :narrow_arc(_)
  claim if fails :nearly_straight { search.best_center(points) is none }
  claim if fails :narrow_arc(seen) {
    search.best_center(points) is some(best)
      and identical(seen, Coverage.around(best, points))
      and not (seen.swing() <= 5.0)
  }

  center = search.best_center(points) else fail PoorSpread.nearly_straight

  // An origin that's close to the part's wall sees even a short arc under a wide angle.
  coverage = Coverage.around(center, points)
  if not coverage.is_adequate() { fail PoorSpread.narrow_arc(coverage) }

  zone = Zone.around(center, points)
  with_contacts(scale, points, tolerance, zone, coverage)
}

// Finds the zone's contacts and certificate.
pub fn with_contacts(
  scale: Scale,
  take points: List<Point>,
  tolerance: Length,
  zone: Zone,
  coverage: Coverage,
) -> Evaluation {
  Evaluation {
    scale,
    points,
    tolerance,
    zone,
    coverage,
    outer_contacts: zone.contacts(:outer, points, tolerance),
    inner_contacts: zone.contacts(:inner, points, tolerance),
    certificate: certify(zone, points, tolerance),
  }
}

// Returns the readings' directions, each once. It stops once there are enough, since exact
// directions are slow to work out.
fn different_angles(readings: [Reading]) -> List<Direction> {
  claim result.size <= readings.size
  claim every i in 0..result.size {
    every k in 0..i { result[k] != result[i] }
  }

  claim every listed in result {
    any reading in readings { Direction(reading.written_angle) == listed }
  }

  claim if result.size < 4 {
    every reading in readings { result.has(Direction(reading.written_angle)) }
  }

  var found = List<Direction>()
  for reading in readings {
    found.push_unique(Direction(reading.written_angle))
    if found.size == min_angles { break }
  }

  found
}

// Puts the readings on the grid that fits the largest radius.
fn place(readings: [Reading]) -> (Scale, List<Point>) {
  require readings.size > 0

  scale = Scale.fitting(readings.map(reading => reading.radius).max() else never)
  (scale, readings.map(reading => scale.point(reading.placed_angle(), reading.radius)))
}
