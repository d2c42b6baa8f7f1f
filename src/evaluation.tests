import random

fn polar(rows: [(F64, F64)]) -> List<Reading> {
  List.filled_by(rows.size, i => {
    (angle, radius) = rows[i]
    Reading { line: i + 1, angle, radius, written_angle: "{angle}".into_bytes() }
  })
}

// Returns what a gauge reads of a circle whose center is `offset` along the x axis.
fn circle(radius: F64, offset: F64, from: Int, to: Int) -> List<Reading> {
  polar(List.filled_by(to - from + 1, i => {
    angle = F64(from + i).to_radians()
    (
      F64(from + i),
      offset * angle.cos() + (radius * radius - (offset * angle.sin()).powi(2)).sqrt(),
    )
  }))
}

test "a perfect circle is certified, however far off center it was measured" {
  offset = each(0, 1, 20)
  found = evaluate(circle(25.0, F64(offset), 0, 359), 1e-6)
  expect found.scale.format(found.zone.center.x) == "{offset}.0000000000"
  expect found.zone.center.y == 0
  expect found.scale.format(found.zone.inner) == "24.9999999999"
  expect found.scale.format(found.zone.outer) == "25.0000000001"
  expect found.outer_contacts.size == 360 and found.inner_contacts.size == 360
  expect found.certificate is not none
}

test "the unit doesn't matter" {
  unit = each(1e-300, 1e-3, 1.0, 1e300)
  rows = [(0.0, 2.2), (90.0, 2.0), (180.0, 2.2), (270.0, 2.0), (45.0, 2.1)]
  found = evaluate(polar(rows.map(row => (row.0, row.1 * unit))), 0.001 * unit)
  expect found.zone
    == Zone { center: Point { x: 0, y: 0 }, inner: 199_999_999_999_000, outer: 220_000_000_001_000 }
  expect found.certificate == Certificate { contacts: [0, 1, 2, 3] }
}

test "whole turns don't change the zone, or the coverage" {
  rows = [(98.181, 2.667), (248.4, 2.012), (338.524, 2.812), (218.558, 1.921), (349.736, 2.909)]
  turned = rows.map(row => ((row.0 + 360e9).round_to(3), row.1))
  expect evaluate(polar(turned), 1e-9).zone == evaluate(polar(rows), 1e-9).zone

  // These are all 280°, though their floats aren't.
  same = polar([1e23, 1e24, 1e25, 1e26, 1e27].map(angle => (angle, 1.0)))
  expect evaluate(same, 0.1) fails :too_few_angles(1)
  expect evaluate(same + circle(1.0, 0.0, 281, 283), 0.1) fails :narrow_angles(_)
}

test "a tolerance may be larger than the part, or finer than the last digit" {
  readings = circle(25.0, 1.0, 0, 359)
  expect evaluate(readings, 1e308).outer_contacts.size == 360
  expect evaluate(readings, 1e-300).certificate is none
}

type Unit = Int where -290 <= it <= 290

test "the tolerance reaches exactly as far as the user said, in any unit" (depth: u32, unit: Unit) {
  // In ticks, the printed circles are at 2e14 - 1,000 and 3e14 + 1,000.
  (inner, outer) = (200_000_000_000_000, 300_000_000_000_000)
  rows = [
    (0.0, outer),
    (90.0, inner),
    (180.0, outer),
    (270.0, inner),
    (0.0, outer - depth),
    (90.0, inner + depth),
  ]
  readings = polar(rows.map(row => (row.0, F64.from_decimal(row.1, unit))))

  enough = evaluate(readings, F64.from_decimal(Int(depth) + 1000, unit))
  expect enough.outer_contacts == [0, 2, 4] and enough.inner_contacts == [1, 3, 5]

  short = evaluate(readings, F64.from_decimal(Int(depth) * 10 + 9999, unit - 1))
  expect not short.outer_contacts.has(4) and not short.inner_contacts.has(5)
  expect short.zone == enough.zone
}

test "poorly spread readings are refused" {
  expect evaluate([], 0.1) fails :too_few_angles(0)
  expect evaluate(polar([(0.0, 1.0), (120.0, 1.0), (240.0, 1.0)]), 0.1) fails :too_few_angles(3)
  expect evaluate(circle(25.0, 0.0, -45, 45), 0.1) fails :narrow_angles(_)
  expect evaluate(circle(25.0, 0.0, -60, 60), 0.1).certificate is not none
}

test "wide angles are refused if they reach only a short arc of the part" {
  expect evaluate(circle(25.0, -24.0, -80, 80), 0.1) fails :narrow_arc(_)

  wall = [-70.0, -30.0, 0.0, 30.0, 70.0].map(angle => (angle, 1.0 / angle.to_radians().cos()))
  expect evaluate(polar(wall), 0.1) fails :nearly_straight
}

// Returns the least spread of the radii that moving the center by 1 can cause. The worst move is
// square to the chord between two of the directions, so this tries all of those.
fn least_spread(radians: [F64]) -> F64 {
  var least = F64.infinity()
  for a in radians {
    for b in radians {
      changes = radians.map(angle => (angle - (a + b) / 2.0).cos())
      least = min(least, (changes.max() else never) - (changes.min() else never))
    }
  }

  least
}

// Measures a perfect circle at a few angles, in one arc or in two opposite ones.
test "there's a zone if and only if no error can swing the center over 5 times as far" (seed: u32) {
  var rng = random.new(seed)
  (start, length, sides) = (rng.between(-400, 400), rng.between(1, 200), rng.between(1, 2))
  offset = rng.choice([0.0, 1.0, 15.0, 24.0]) else never
  readings = List.filled_by(rng.between(4, 9), _ => {
    degrees = start + rng.below(sides) * 180 + rng.between(0, length / (sides * sides))
    circle(25.0, offset, degrees, degrees)[0]
  })

  angles = readings.map(reading => reading.angle.to_radians())
  bearings = List.filled_by(readings.size, i => {
    (readings[i].radius * angles[i].sin()).atan2(readings[i].radius * angles[i].cos() - offset)
  })

  if Set.of(readings.map(reading => reading.angle.floor_mod(360.0).bits())).size < 4 {
    expect evaluate(readings, 0.001) fails :too_few_angles(_)
  } else if 2.0 / least_spread(angles) > 5.0 {
    expect evaluate(readings, 0.001) fails :narrow_angles(_)
  } else if 2.0 / least_spread(bearings) > 5.0 {
    expect evaluate(readings, 0.001) fails :narrow_arc(_)
  } else {
    found = evaluate(readings, 0.001)
    expect found.coverage.swing().is_near(2.0 / least_spread(bearings), 1e-6)

    // This is the harm that the limit is for, however a swing is worked out. Errors of 1e-6 can
    // hide a move of 5e-6, and the new zone's own gap as much again.
    noisy = readings.map(reading => Reading {
      ..reading,
      radius: reading.radius + (rng.float() - 0.5) * 2e-6,
    })

    moved = evaluate(noisy, 0.001).zone.center
    expect (printed(found, moved.x) - offset).hypot(printed(found, moved.y)) <= 1e-5
  }
}

// A gauge rounds its readings, so many of them tie, and it may go around more than once.
fn gauge_readings(seed: Int) -> List<Reading> {
  var rng = random.new(seed)
  per_turn = rng.choice([4, 5, 8, 12, 36, 90]) else never
  count = per_turn * rng.between(1, 2) + rng.below(2)
  (offset, lobes, noise) = (rng.below(3) * 200, rng.below(3) * 5, rng.below(4))
  order = F64(rng.between(2, 7))
  polar(List.filled_by(count, i => {
    degrees = 360.0 * F64(i) / F64(per_turn)
    angle = degrees.to_radians()
    form = F64(offset) * (angle - 1.0).cos() + F64(lobes) * (order * angle).cos()
    (degrees, (25_000.0 + form.round() + F64(rng.between(0, noise))) / 1000.0)
  }))
}

fn printed(found: Evaluation, ticks: Int) -> F64 { found.scale.format(ticks).to_float() else never }

// This checks the printed numbers against the readings themselves, without the grid.
test "a gauge's readings are held, listed and certified" (seed: u32) {
  tolerance = 1e-8
  readings = gauge_readings(seed)
  found = evaluate(readings, tolerance)
  (inner, outer) = (printed(found, found.zone.inner), printed(found, found.zone.outer))
  var bearings = List<F64>()
  for i, reading in readings {
    angle = reading.angle.to_radians()
    x = reading.radius * angle.cos() - printed(found, found.zone.center.x)
    y = reading.radius * angle.sin() - printed(found, found.zone.center.y)
    distance = x.hypot(y)
    bearings.push(y.atan2(x))
    expect inner < distance < outer
    expect is_judged_rightly(found.outer_contacts.has(i), outer - distance, tolerance)
    expect is_judged_rightly(found.inner_contacts.has(i), distance - inner, tolerance)
  }

  // Only contacts that are straight behind one another can keep a minimum zone from alternating.
  outer_only = found.outer_contacts.filter(i => not found.inner_contacts.has(i))
  is_straddled =
    outer_only.any(a => found.inner_contacts.any(b => is_same_direction(bearings[a], bearings[b])))
  expect found.certificate is not none or is_straddled
}

fn is_same_direction(a: F64, b: F64) -> Bool { ((a - b) / 2.0).sin().abs() < 1e-14 }

// The test's own floats can't judge a point that's right at the tolerance.
fn is_judged_rightly(is_contact: Bool, clearance: F64, tolerance: F64) -> Bool {
  is_contact == (clearance <= tolerance) or clearance.is_near(tolerance, 1e-12)
}

// Two readings at 216° make up nearly all of the gap, so centers far apart almost tie.
test "of centers that tie, the search picks one that can be certified" {
  expect evaluate(gauge_readings(882_211_489), 1e-8).certificate is not none
}

test "a minimum zone whose contacts lie in only three directions isn't certified" {
  // Off the axes, rounding to the grid gives two readings at one angle slightly different
  // directions.
  start = F64(each(0..30)) * 3.1
  rows = [0.0, 180.0, 270.0].flat_map(angle => [(start + angle, 25.0), (start + angle, 25.002)])
  found = evaluate(polar(rows + [(start + 90.0, 25.001)]), 1e-8)
  expect found.zone.center == Point { x: 0, y: 0 }
  expect found.certificate is none
}

test "a direction that's measured twice counts once, however it's written" {
  (first, again) = each((2.4, 722.4), (2.4, -357.6), (0.1, 360.1), (359.9, -0.1), (0.7, -359.3))
  rows = [first, first + 120.0, first + 240.0, again].map(angle => (angle, 9.4))
  expect evaluate(polar(rows), 1e-8) fails :too_few_angles(3)

  // Nor would the certificate take the repeat for a fourth contact.
  (scale, points) = place(polar(rows))
  zone = Zone.around(search.best_center(points) else never, points)
  expect certify(zone, points, scale.ticks(1e-8).to_int() else never) is none
}

test "a part that's measured twice around is certified, wherever its angles start" {
  start = each(0.0, 7.5)
  radii = [500.001, 500.001, 500.001, 500.002, 500.002, 500.002, 500.003, 500.003]
  rows = List.filled_by(8, i => (start + 90.0 * F64(i), radii[i]))
  expect evaluate(polar(rows), 0.0001).certificate is not none
}

test "one slipped decimal point, or one dropout, doesn't stall the search" {
  (wild, gap) = each((250.0, 49.998), (0.001, 24.9985))
  found = evaluate(circle(25.0, 0.0, 0, 359) + polar([(33.0, wild)]), 0.0001)
  expect printed(found, found.zone.gap()).is_near(gap, 0.0003)
  expect found.certificate is not none
}

// A large, nearly perfect part, whose reading changes by a count now and then. The gauge goes on
// past a full turn, so two readings at one angle often make up the gap, and many centers tie.
fn creeping_readings(edit rng: random.Rng) -> List<Reading> {
  per_turn = rng.choice([4, 6, 8, 12, 18, 36]) else never
  var counts = rng.choice([250_000, 3_000_000, 9_000_000]) else never
  polar(List.filled_by(per_turn + rng.between(1, 3), i => {
    if rng.below(per_turn) < 2 { counts += rng.choice([-1, 1]) else never }
    (F64(i * 360 / per_turn), F64.from_decimal(counts, -4))
  }))
}

test "the order of the readings changes neither the zone nor whether it's certified" (seed: u32) {
  var rng = random.new(seed)
  tolerance = rng.choice([1e-9, 1e-5, 1e-4]) else never
  for readings in [creeping_readings(edit rng), gauge_readings(seed)] {
    found = evaluate(readings, tolerance)
    var shuffled = copy readings
    rng.shuffle(edit shuffled)
    for reordered in [readings.reversed(), shuffled] {
      again = evaluate(reordered, tolerance)
      expect again.zone == found.zone
      expect (again.certificate is none) == (found.certificate is none)
    }
  }
}
