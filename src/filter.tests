import math { pi }
import random
import ./readings

const scale = Scale.fitting(9.0)

fn parsed(file: Str) -> List<Reading> {
  readings.parse(file) catch _ { never }
}

test "agrees with the formula, from any center" (seed: u32) {
  var rng = random.new(seed)
  cutoff = rng.between(5, 40)
  far = 300_000_000_000_000
  center = Point { x: rng.between(-far, far), y: rng.between(-far, far) }
  rows = List.filled_by(rng.between(1, 40), _ => (rng.between(-400, 400), 5.0 + 4.9 * rng.float()))
  offsets = rows.map(((degrees, radius)) => {
    angle = F64(degrees).to_radians()
    (radius * 1e14 * angle.cos() - F64(center.x), radius * 1e14 * angle.sin() - F64(center.y))
  })

  file = rows.map(row => "{row.0} {row.1}\n").join("")
  for i, point in filtered_points(parsed(file), scale, center, cutoff) {
    (x, y) = offsets[i]
    var weights = 0.0, distances = 0.0
    for (other_x, other_y) in offsets {
      apart = (x * other_y - y * other_x).atan2(x * other_x + y * other_y).to_degrees()
      weight = (-(pi * F64(cutoff) * apart / 360.0).powi(2) / 2.0.ln()).exp()
      weights += weight
      distances += weight * other_x.hypot(other_y)
    }

    stretch = distances / weights / x.hypot(y)
    expect F64(point.x - center.x).is_near(x * stretch, 20.0)
    expect F64(point.y - center.y).is_near(y * stretch, 20.0)
  }
}

test "repeats get the very same point, however they're written" {
  file = "0.1 9\n-359.9 9\n9720.1000000000000000001 9\n0.11 1\n0.1 0.000001\n"
  aside = filtered_points(parsed(file), scale, Point { x: 7_000_000, y: -3_000_000 }, 5000)
  expect aside[1] == aside[0] and aside[2] == aside[0]

  // From the origin, every radius at one angle is in one direction.
  centered = filtered_points(parsed(file), scale, Point { x: 0, y: 0 }, 5000)
  expect centered[4] == centered[0]
}

test "a filtered point may be beyond the largest radius" {
  center = Point { x: 500_000_000_000_000, y: 0 }
  points = filtered_points(parsed("0 9.9\n" + "10 9.9\n".repeat(100)), scale, center, 5)
  expect points[0].x > 1_000_000_000_000_000
}

// These are 0.011° apart from the center. The answers come from a calculation to 40 digits. The
// two near the center have bearings that are off by up to 2e-17 radians, which moves a mean by 14
// ticks. A zone clears its points by 100.
test "radii that jump are filtered to within 20 ticks, even at the highest cutoff" {
  file = """
    299.745660 9.831334
    295.725144 2.338883
    299.751757 9.731287
    294.297824 1.841563
    299.757524 9.631240
    """
  exact = [
    (340_917_163_669_753, -609_167_466_137_166),
    (306_170_098_161_536, -551_153_291_888_301),
    (292_080_951_346_394, -527_540_168_536_054),
    (296_938_457_259_059, -535_438_972_045_778),
    (327_817_031_280_230, -586_561_917_190_424),
  ]
  center = Point { x: 50_000_000_000_000, y: -125_000_000_000_000 }
  for i, point in filtered_points(parsed(file), scale, center, 5000) {
    expect (point.x - exact[i].0).abs() <= 20 and (point.y - exact[i].1).abs() <= 20
  }
}
