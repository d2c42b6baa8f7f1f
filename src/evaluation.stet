// Takes a part's readings to its minimum zone, or refuses them.
import ./certificate { Certificate, certifies, certify }
import ./coverage { Coverage }
import ./grid { Length, Point, Scale, max_length, ticks_per_step }
import ./lengths { Tolerance, full_tolerance }
import ./numerals { Direction }
import ./readings { Reading }
import ./search
import ./zone { Zone, holds, is_near, lists_contacts }

// Some circle passes through any three points.
pub const min_angles = 4

// Why a set of points can't fix a center.
pub type PoorSpread =
  | too_few_angles(Int)
  | narrow_angles(Coverage)  // as seen from the measuring origin
  | narrow_arc(Coverage)     // as seen from the best center
  | nearly_straight

// Contacts are positions in `points`, which has one point for each reading.
pub data Evaluation {
  scale: Scale,
  points: List<Point>,
  tolerance: Length,
  zone: Zone,
  coverage: Coverage,
  outer_contacts: List<Int>,
  inner_contacts: List<Int>,
  certificate: Certificate?,
  lost_certificate: Bool = false,  // whether it has none only because it was shortened
}

// The promise of every zone that's printed, whether or not it's filtered or shortened.
//
// It holds its own points and those of `also_held`, and neither circle is more than a step and 100
// ticks from one of them. It's in whole steps, so printing it rounds nothing. The contacts and any
// certificate are the zone's own, and are among its own points.
pub spec fn is_true_of_its_points(found: Evaluation, also_held: [Point]) -> Bool {
  (zone, points, step) = (found.zone, found.points, found.scale.step)
  every point in points { holds(zone, point) }
    and every point in also_held { holds(zone, point) }
    and any point in points + also_held { is_near(zone, :outer, point, step + 100) }
    and any point in points + also_held { is_near(zone, :inner, point, step + 100) }
    and zone.center.x % step == 0
    and zone.center.y % step == 0
    and zone.inner % step == 0
    and zone.outer % step == 0
    and lists_contacts(found.outer_contacts, zone, :outer, points, found.tolerance)
    and lists_contacts(found.inner_contacts, zone, :inner, points, found.tolerance)
    and if found.certificate is some(cited) { certifies(cited, zone, points, found.tolerance) }
}

// The promise of a zone before any shortening, whether or not it's filtered.
//
// Its center is the one that the search found, and the swing from there is at most 5. That the
// search finds the best center is only tested, and so is working out a swing.
pub spec fn is_fitted(found: Evaluation) -> Bool {
  found.scale.step == 1000
    and is_true_of_its_points(found, [])
    and search.best_center(found.points) == found.zone.center
    and identical(found.coverage, Coverage.around(found.zone.center, found.points))
    and found.coverage.swing() <= 5.0
}

// Whether `seen` is the points' coverage from their best center, and is too poor.
spec fn is_narrow_arc(points: [Point], seen: Coverage) -> Bool {
  search.best_center(points) is some(best)
    and identical(seen, Coverage.around(best, points))
    and not (seen.swing() <= 5.0)
}

pub fn evaluate(readings: [Reading], tolerance: Tolerance) -> Evaluation {
  // The points are the user's readings, in order, on the grid that fits the largest radius.
  claim if succeeds { result.points.size == readings.size }
  claim if succeeds {
    every i, reading in readings {
      result.points[i] == result.scale.point(reading.placed_angle(), reading.radius)
    }
  }

  claim if succeeds {
    readings.map(reading => reading.radius).max() is some(largest)
      and result.scale == Scale.fitting(largest)
  }

  // The tolerance is the user's, less any fraction of a tick, up to a limit that loses no contact.
  claim if succeeds {
    result.tolerance == result.scale.ticks(tolerance).to_int_clamped(0, max_length)
  }

  claim if succeeds { is_fitted(result) }

  // There's no result from fewer than 4 different angles. Telling two apart is only tested.
  claim if succeeds { different_angles(readings).size >= 4 }

  // Nor is there one unless the swing of the angles in the file is at most 5.
  claim if succeeds {
    readings.size >= 4
      and Coverage.of_angles(readings.map(reading => reading.placed_angle())).swing() <= 5.0
  }

  // Readings are refused only for a reason that's true of them.
  claim if fails :too_few_angles(count) { count == different_angles(readings).size and count < 4 }
  claim if different_angles(readings).size < 4 { fails :too_few_angles(_) }
  claim if fails :narrow_angles(seen) {
    identical(seen, Coverage.of_angles(readings.map(reading => reading.placed_angle())))
      and not (seen.swing() <= 5.0)
  }

  claim if fails :nearly_straight { search.best_center(place(readings).1) is none }
  claim if fails :narrow_arc(seen) { is_narrow_arc(place(readings).1, seen) }

  angles = different_angles(readings).size
  if angles < min_angles { fail PoorSpread.too_few_angles(angles) }

  coverage = Coverage.of_angles(readings.map(reading => reading.placed_angle()))
  if not coverage.is_adequate() { fail PoorSpread.narrow_angles(coverage) }

  (scale, points) = place(readings)
  fit(scale, points, full_tolerance(scale, tolerance))
}

// Finds the points' minimum zone, with its contacts and certificate.
pub fn fit(scale: Scale, take points: List<Point>, tolerance: Length) -> Evaluation {
  require points.size > 0, scale.step == ticks_per_step

  claim if succeeds {
    result.scale == scale and result.points == points and result.tolerance == tolerance
  }

  claim if succeeds { is_fitted(result) }

  claim succeeds or fails :nearly_straight or fails :narrow_arc(_)
  claim if fails :nearly_straight { search.best_center(points) is none }
  claim if fails :narrow_arc(seen) { is_narrow_arc(points, seen) }

  center = search.best_center(points) else fail PoorSpread.nearly_straight

  // An origin that's close to the part's wall sees even a short arc under a wide angle.
  coverage = Coverage.around(center, points)
  if not coverage.is_adequate() { fail PoorSpread.narrow_arc(coverage) }

  zone = Zone.around(center, points)
  with_contacts(scale, points, tolerance, zone, coverage)
}

// Finds the zone's contacts and certificate.
pub fn with_contacts(
  scale: Scale,
  take points: List<Point>,
  tolerance: Length,
  zone: Zone,
  coverage: Coverage,
) -> Evaluation {
  Evaluation {
    scale,
    points,
    tolerance,
    zone,
    coverage,
    outer_contacts: zone.contacts(:outer, points, tolerance),
    inner_contacts: zone.contacts(:inner, points, tolerance),
    certificate: certify(zone, points, tolerance),
  }
}

// Returns the readings' directions, each once. It stops once there are enough, since exact
// directions are slow to work out.
fn different_angles(readings: [Reading]) -> List<Direction> {
  claim result.size <= readings.size
  claim every i in 0..result.size {
    every k in 0..i { result[k] != result[i] }
  }

  claim every listed in result {
    any reading in readings { Direction(reading.written_angle) == listed }
  }

  claim if result.size < 4 {
    every reading in readings { result.has(Direction(reading.written_angle)) }
  }

  var found = List<Direction>()
  for reading in readings {
    found.push_unique(Direction(reading.written_angle))
    if found.size == min_angles { break }
  }

  found
}

// Puts the readings on the grid that fits the largest radius.
fn place(readings: [Reading]) -> (Scale, List<Point>) {
  require readings.size > 0

  scale = Scale.fitting(readings.map(reading => reading.radius).max() else never)
  (scale, readings.map(reading => scale.point(reading.placed_angle(), reading.radius)))
}
