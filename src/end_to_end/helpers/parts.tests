// Parts to measure, and what their points should be. This shares no code with the program.
import math { pi }
import random
import ./printed { PrintedZone }

// A line of a file.
pub data Row { line: Int, angle: F64, radius: F64 }

// Where a row's point is, as it was measured or once it's filtered.
pub data Spot { row: Row, x: F64, y: F64 }

pub fn Spot.distance(self, zone: PrintedZone) -> F64 { (@x - zone.x).hypot(@y - zone.y) }

// The direction from the zone's center, in degrees.
pub fn Spot.bearing(self, zone: PrintedZone) -> F64 {
  (@y - zone.y).atan2(@x - zone.x).to_degrees()
}

// A file's text, and the readings that are in it.
pub data Part { file: Text = "", rows: List<Row> = [] }

// Gives each angle and radius a line.
pub fn Part.new(readings: [(F64, F64)]) -> Part {
  var part = Part {}
  for (angle, radius) in readings { part.add(angle, radius) }
  part
}

fn Part.add(edit self, angle: F64, radius: F64) {
  @file.add("{angle} {radius}\n")
  @rows.push(Row { line: @file.count("\n"), angle, radius })
}

pub fn Part.spots(self) -> List<Spot> {
  @rows.map(row => {
    angle = row.angle.to_radians()
    Spot { row, x: row.radius * angle.cos(), y: row.radius * angle.sin() }
  })
}

// The filter's slow model. It weighs every pair of points by README.md's formula, as seen from the
// first zone's printed center.
pub fn Part.filtered_by_hand(self, zone: PrintedZone, cutoff: Int) -> List<Spot> {
  spots = @spots()
  seen = spots.map(spot => (spot.bearing(zone), spot.distance(zone)))
  spots.map(spot => {
    bearing = spot.bearing(zone)
    weights = seen.map(other => {
      apart = (other.0 - bearing).abs()
      (-(pi * F64(cutoff) * min(apart, 360.0 - apart) / 360.0).powi(2) / 2.0.ln()).exp()
    })

    mean = List.filled_by(seen.size, i => weights[i] * seen[i].1).sum() / weights.sum()
    angle = bearing.to_radians()
    Spot { ..spot, x: zone.x + mean * angle.cos(), y: zone.y + mean * angle.sin() }
  })
}

// A whole part, off center, whose largest radius is from 2 to 4 times `size`. Its readings are in
// no order, with a heading, blank lines and comments among them.
pub fn untidy_part(size: F64, edit rng: random.Rng) -> Part {
  count = rng.between(5, 24)
  (offset_x, offset_y) = (rng.float() - 0.5, rng.float() - 0.5)
  var part = Part { file: "angle radius\n" }, positions = List.filled_by(count, i => i)
  rng.shuffle(edit positions)
  for position in positions {
    part.file.add(rng.choice(["", "", "\n", "# 45 2\r\n"]) else never)
    direction = (F64(position) + rng.float() / 2.0) * 360.0 / F64(count)
    x = offset_x + (3.0 + rng.float() * 0.05) * direction.to_radians().cos()
    y = offset_y + (3.0 + rng.float() * 0.05) * direction.to_radians().sin()
    part.add(y.atan2(x).to_degrees(), x.hypot(y) * size)
  }

  part
}

// The angles and radii of a whole part or an arc, of radius 25, that's dense enough to filter. It
// may be off center, with noise, a speck and repeats. They're in no order.
pub fn rough_readings(cutoff: Int, edit rng: random.Rng) -> List<(F64, F64)> {
  (spacing, arc) = (59 / cutoff, rng.choice([360, 360, 200]) else never)
  (offset, noise) = (rng.choice([0.0, 0.04, 3.0]) else never, rng.choice([0.0, 0.002]) else never)
  var angles = List.filled_by(arc / spacing, i => i * spacing - 100)
  for _ in 0..rng.below(9) { angles.push((rng.choice(angles) else never) + 360) }
  rng.shuffle(edit angles)

  var readings = angles.map(degrees => {
    angle = F64(degrees).to_radians()
    radius = offset * angle.cos() + (625.0 - (offset * angle.sin()).powi(2)).sqrt()
    (F64(degrees), radius + noise * rng.float())
  })

  readings[0].1 += rng.choice([0.0, 0.02, -2.0]) else never
  readings
}
