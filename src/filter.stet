// Moves each reading toward or away from a center, to the smoothed distance in its direction.
import ./gaussian { Cutoff, Sample, smooth }
import ./grid { Coordinate, Point, Scale, max_coordinate }
import ./numerals { Direction }
import ./readings { Reading }

// Returns one point for each reading, in order.
pub fn filtered_points(
  readings: [Reading],
  scale: Scale,
  center: Point,
  cutoff: Cutoff,
) -> List<Point> {
  claim result.size == readings.size

  samples = readings.map(reading => seen_from(center, reading, scale))
  distances = smooth(samples, cutoff)
  List.filled_by(samples.size, i => {
    angle = samples[i].degrees.to_radians()
    Point {
      x: moved(center.x, distances[i] * angle.cos()),
      y: moved(center.y, distances[i] * angle.sin()),
    }
  })
}

// Returns the reading's direction, and its distance in ticks. This starts from the angle as it was
// written, and not from the grid, so that repeats get the very same direction. Filtering could
// magnify a difference of one tick until the certificate took them for two.
fn seen_from(center: Point, reading: Reading, scale: Scale) -> Sample {
  degrees = Direction(reading.written_angle).degrees()
  (cosine, sine) = (degrees.to_radians().cos(), degrees.to_radians().sin())
  along = scale.ticks(reading.radius) - (F64(center.x) * cosine + F64(center.y) * sine)
  across = F64(center.x) * sine - F64(center.y) * cosine
  Sample { degrees: degrees + across.atan2(along).to_degrees(), value: along.hypot(across) }
}

// A filtered point may be farther from the origin than any reading is.
fn moved(start: Coordinate, ticks: F64) -> Coordinate {
  (F64(start) + ticks).round().to_int(-max_coordinate, max_coordinate)
    else panic("an accepted center is near its points")
}
