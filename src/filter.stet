// Moves each reading toward or away from a center, to the smoothed distance in its direction.
import ./bearings { Vector, turn }
import ./gaussian { Cutoff, Sample, smooth }
import ./grid { Point, Scale }
import ./numerals { Direction }
import ./readings { Reading }

// A Vector counts this many parts of a tick. That fits, since a center whose swing was accepted is
// within 2.25 times the largest radius of every point.
const parts = 1 << 14

// Returns one point for each reading, in order.
pub fn filtered_points(
  readings: [Reading],
  scale: Scale,
  center: Point,
  cutoff: Cutoff,
) -> List<Point> {
  claim result.size == readings.size

  samples = readings.map(reading => seen_from(center, reading, scale))
  distances = smooth(samples, cutoff)
  List.filled_by(samples.size, i => {
    offset = Vector { x: in_parts(distances[i]), y: 0 }.rotated(samples[i].bearing)
    Point { x: center.x + nearest_tick(offset.x), y: center.y + nearest_tick(offset.y) }
  })
}

// Returns the reading's bearing, and its distance in ticks. This starts from the angle as it was
// written, and not from the grid, so that repeats get the very same bearing. Filtering could
// magnify a difference of one tick until the certificate took them for two.
fn seen_from(center: Point, reading: Reading, scale: Scale) -> Sample {
  angle = Direction(reading.written_angle).sector(turn)

  // Everything is turned to put the reading on the x axis.
  origin = Vector { x: i128(-center.x) * parts, y: i128(-center.y) * parts }.rotated(-angle)
  offset = Vector { x: origin.x + in_parts(scale.ticks(reading.radius)), y: origin.y }
  Sample { bearing: angle + offset.bearing(), value: offset.length() / F64(parts) }
}

fn in_parts(ticks: F64) -> i128 {
  whole = ticks.to_int() else panic("a length is finite")
  i128(whole) * parts + (((ticks - F64(whole)) * F64(parts)).round().to_int() else never)
}

fn nearest_tick(length: i128) -> Int { Int((length + parts / 2).floor_div(parts)) }
