// Measures how well a set of directions pins down a center.
//
// Moving the center by d along the direction u shortens the radius in the direction v by about
// d * cos(v - u). What's common to all the points only changes the circle's size, so the move shows
// only by the spread of those cosines. The least spread over all u is the width of the directions,
// drawn as points on a unit circle. Errors of ±e spread the radii by 2e, so they can pass for a
// move of 2e / width. That factor, 2 / width, is the swing.
import ./grid { Point, within_turn }

// The largest swing that's accepted. A full circle has 1, a half 2, a third 4 and a quarter 6.8.
pub const max_swing = 5.0

pub data Coverage {
  width: F64,           // from 0, for two directions or fewer, to 2, for a full circle
  widest_stretch: F64,  // the most degrees between two neighboring directions
}

// Measures directions that are given in degrees.
pub fn Coverage.of_angles(degrees: [F64]) -> Coverage {
  angles = degrees.map(within_turn).sorted()
  var width = if angles.is_empty() { 0.0 } else { 2.0 }, widest_stretch = 0.0

  // A polygon is narrowest across one of its sides, and each side here spans one stretch.
  for i, start in angles {
    end = angles.get(i + 1) else (angles[0] + 360.0)
    stretch = end - start
    opposite = (start + stretch / 2.0 + 180.0).floor_mod(360.0)
    across = (stretch / 2.0).to_radians().cos() + nearest_cosine(angles, opposite)
    width = min(width, max(across, 0.0))
    widest_stretch = max(widest_stretch, stretch)
  }

  Coverage { width, widest_stretch }
}

// Returns the cosine of the turn from `target` to the nearest of the sorted angles.
fn nearest_cosine(angles: [F64], target: F64) -> F64 {
  require angles.size > 0

  next = angles.partition_point(angle => angle < target)
  after = angles[next % angles.size]
  before = angles[(next + angles.size - 1) % angles.size]
  max((after - target).to_radians().cos(), (before - target).to_radians().cos())
}

// Measures the directions from a center to the points.
pub fn Coverage.around(center: Point, points: [Point]) -> Coverage {
  others = points.filter(point => point != center)
  Coverage.of_angles(
    others.map(point => F64(point.y - center.y).atan2(F64(point.x - center.x)).to_degrees())
  )
}

// How many times its own size an error can move a perfect part's center. It's infinite if the width
// is 0.
pub fn Coverage.swing(self) -> F64 { 2.0 / @width }

pub fn Coverage.is_adequate(self) -> Bool { @swing() <= max_swing }
