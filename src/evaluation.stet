// Takes a part's readings to its minimum zone, or refuses them.
import ./certificate { Certificate, certifies, certify }
import ./coverage { Coverage }
import ./grid { Length, Point, Scale, max_coordinate }
import ./readings { Reading }
import ./search
import ./zone { Zone, holds, lists_contacts }

pub type Tolerance = F64 where it.is_finite() and it > 0.0, "must be a number above zero"

pub type Refusal =
  | too_few_points(Int)
  | narrow_angles(Coverage)  // as seen from the measuring origin
  | narrow_arc(Coverage)     // as seen from the best center
  | nearly_straight

// Contacts are positions in `points`, which has one point for each reading.
pub data Evaluation {
  scale: Scale,
  points: List<Point>,
  tolerance: Length,
  zone: Zone,
  coverage: Coverage,
  outer_contacts: List<Int>,
  inner_contacts: List<Int>,
  certificate: Certificate?,
}

pub fn evaluate(readings: [Reading], tolerance: Tolerance) -> Evaluation {
  claim if succeeds { result.points.size == readings.size }
  claim if succeeds {
    every point in result.points { holds(result.zone, point) }
  }

  claim if succeeds {
    lists_contacts(result.outer_contacts, result.zone, :outer, result.points, result.tolerance)
      and lists_contacts(
        result.inner_contacts, result.zone, :inner, result.points, result.tolerance,
      )
  }

  claim if succeeds and result.certificate is some(found) {
    certifies(found, result.zone, result.points, result.tolerance)
  }

  if readings.size < 4 { fail Refusal.too_few_points(readings.size) }
  measured = Coverage.of_angles(readings.map(reading => reading.angle))
  if not measured.is_adequate() { fail Refusal.narrow_angles(measured) }

  scale = Scale.fitting(readings.map(reading => reading.radius).max() else never)
  points = readings.map(reading => scale.point(reading.angle, reading.radius))
  center = search.best_center(points) else fail Refusal.nearly_straight

  // An origin that's close to the part's wall sees even a short arc under a wide angle.
  coverage = Coverage.around(center, points)
  if not coverage.is_adequate() { fail Refusal.narrow_arc(coverage) }

  // No gap is as wide as the upper limit, so any larger tolerance has the same contacts.
  reach = scale.ticks(tolerance).to_int_clamped(0, 4 * max_coordinate)
  zone = Zone.around(center, points)
  Evaluation {
    scale,
    points,
    tolerance: reach,
    zone,
    coverage,
    outer_contacts: zone.contacts(:outer, points, reach),
    inner_contacts: zone.contacts(:inner, points, reach),
    certificate: certify(zone, points, reach),
  }
}
