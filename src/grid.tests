import big { Integer }
import random
import ./readings

test "a distance is rounded down" {
  origin = Point { x: 0, y: 0 }
  expect origin.distance(origin) == 0
  expect origin.distance(Point { x: -3, y: 4 }) == 5
  expect origin.distance(Point { x: 4, y: 4 }) == 5

  corner = Point { x: max_coordinate, y: max_coordinate }
  opposite = Point { x: -max_coordinate, y: -max_coordinate }
  expect corner.distance(opposite) == 282_842_712_474_619_009
}

test "angles are in degrees, counterclockwise from the x axis, and wrap around" {
  scale = Scale.fitting(2.0)
  turns = each(0.0, 360.0, -720.0)
  expect scale.point(turns, 2.0) == Point { x: 200_000_000_000_000, y: 0 }
  expect scale.point(turns + 90.0, 1.0) == Point { x: 0, y: 100_000_000_000_000 }
  expect scale.point(turns + 210.0, 2.0)
    == Point { x: -173_205_080_756_888, y: -100_000_000_000_000 }
}

test "a radius of any size fits, with 15 digits" {
  radius = each(5e-324, 1e-9, 0.9999999999999999, 1.0, 25.4, 1e22, F64.max_value())
  expect max_radius / 10 <= Scale.fitting(radius).point(0.0, radius).x <= max_radius
}

test "lengths are written to the 12th digit of the largest radius" {
  expect Scale.fitting(25.4).format(254_000_000_001_000) == "25.4000000001"
  expect Scale.fitting(25.4).format(-12_000) == "-0.0000000012"
  expect Scale.fitting(25.4).format(0) == "0.0000000000"
  expect Scale.fitting(0.005).format(500_000_000_000_000) == "0.00500000000000"
  expect Scale.fitting(5e11).format(7000) == "7"
  expect Scale.fitting(5e13).format(-7000) == "-700"
  expect Scale.fitting(5e13).format(0) == "0"
}

fn shortened(radius: F64, places: Int, ticks: Int) -> Text {
  scale = Scale.fitting(radius).shortened(places)
  scale.format(scale.round(ticks))
}

test "a shortened length is rounded to the nearest, and has exactly its places" {
  expect shortened(25.4, 3, 99_000_000_000) == "0.010"
  expect shortened(25.4, 3, 4_999_999_999) == "0.000"
  expect shortened(25.4, 3, -4_999_999_999) == "0.000"
  expect shortened(25.4, 3, 5_000_000_000) == "0.001"
  expect shortened(25.4, 3, -5_000_000_000) == "-0.001"
  expect shortened(25.4, 0, 254_000_000_000_000) == "25"
  expect shortened(25.4, 0, -1000) == "0"
  expect shortened(25.4, 9, 254_000_000_006_000) == "25.400000001"
}

test "a step may be longer than the grid" {
  radius = each(0.005, 0.0005, 0.00005, 1e-300)
  expect shortened(radius, 0, max_radius) == "0"
  expect shortened(radius, 0, max_step) == "1"
  expect shortened(1e-300, 12, max_step) == "0.000000000001"
}

test "whole turns come off an angle as it was written" {
  expect within_turn(each(2.4, 362.4, 722.4, 360_000_000_002.4, -717.6)) == 2.4
  expect within_turn(each(360.0, -360.0, 3.6e300, -1e-300)) == 0.0
  expect within_turn(each(1e3, 1e23, 1e308, -80.0)) == 280.0
  expect within_turn(-1e23) == 80.0
  expect within_turn(3700.0) == 100.0
}

// The model of the grid works in whole numbers, with 30 decimal places.
fn times_ten_to(number: Integer, exponent: Int) -> Integer {
  power = Integer.from_int(10).pow(exponent.abs())
  if exponent >= 0 { return number.mul(power) }
  number.div_rounded(power, :floor) else never
}

fn fixed(digits: Int, exponent: Int) -> Integer {
  times_ten_to(Integer.from_int(digits), exponent + 30)
}

fn product(a: Integer, b: Integer) -> Integer { times_ten_to(a.mul(b), -30) }
fn quotient(a: Integer, b: Int) -> Integer { a.div_rounded(Integer.from_int(b), :floor) else never }

// Returns the cosine and the sine, by their series.
fn exact_direction(degrees: Integer) -> (Integer, Integer) {
  pi = Integer.parse_decimal("3141592653589793238462643383280") else never
  turns = degrees.div_rounded(fixed(360, 0), :floor) else never
  angle = quotient(product(degrees.sub(turns.mul(fixed(360, 0))), pi), 180)
  var cosine = fixed(0, 0), sine = fixed(0, 0), term = fixed(1, 0)
  for n in 0..60 {
    edit sum = if n % 2 == 0 { cosine } else { sine }
    sum = if n % 4 < 2 { sum.add(term) } else { sum.sub(term) }
    term = quotient(product(term, angle), n + 1)
  }

  (cosine, sine)
}

fn is_within(ticks: Int, exact: Integer, limit: Int) -> Bool {
  fixed(ticks, 0).sub(exact).abs().compare(fixed(limit, 0)) <= 0
}

// What's proved is about the points on the grid, so it rests on this.
test "a point on the grid is within 3 ticks of the reading as it was written" (seed: u32) {
  var rng = random.new(seed)
  unit = rng.between(-290, 290)
  scale = Scale.fitting(F64.from_decimal(max_radius - 1, unit))
  for angle_exponent in [-13, -12, rng.between(-20, 20)] {
    (angle_digits, radius_digits) =
      (rng.between(1 - max_radius, max_radius), rng.between(1, max_radius - 1))
    radius_exponent = -rng.below(2)
    point = scale.point(
      F64.from_decimal(angle_digits, angle_exponent),
      F64.from_decimal(radius_digits, unit + radius_exponent),
    )
    (cosine, sine) = exact_direction(fixed(angle_digits, angle_exponent))
    radius = fixed(radius_digits, radius_exponent)
    expect is_within(point.x, product(radius, cosine), max_drift)
    expect is_within(point.y, product(radius, sine), max_drift)
  }
}

type Unit = Int where -40 <= it <= 40

test "a length is written exactly, in any unit" (steps: i32, unit: Unit) {
  scale = Scale.fitting(F64.from_decimal(1, unit))
  written = scale.format(Int(steps) * ticks_per_step)
  expect written.to_float() == F64.from_decimal(steps, unit - 11)
  expect (written.cut('.').1?.size else 0) == max(11 - unit, 0)
}

// Returns 1 to 25 digits, and the exponent that makes them a number of `whole_digits` digits.
fn long_number(whole_digits: Int, edit rng: random.Rng) -> (Integer, Int) {
  var digits = Integer.from_int(rng.between(1, 9))
  more = rng.below(25)
  for _ in 0..more { digits = digits.mul_int(10).add_int(rng.below(10)) }
  (digits, whole_digits - 1 - more)
}

// The certificate allows for no more drift than this, however long the numbers are.
test "a line that's accepted is placed as it was written, whatever its numbers" (seed: u32) {
  var rng = random.new(seed)
  for radius_size in [2, rng.between(-323, -295), rng.between(-295, 308)] {
    angle_size = rng.choice([4, 5, 6, rng.between(-5, 30)]) else never
    (digits, angle_exponent) = long_number(angle_size, edit rng)
    angle = digits.mul_int(rng.below(2) * 2 - 1)
    (radius, radius_exponent) = long_number(radius_size, edit rng)
    parsed = readings.parse("{angle}e{angle_exponent} {radius}e{radius_exponent}") catch _ {
      is_long = digits.decimal().trim_end_chars("0").size > 15
      expect (is_long and angle_size > 4) or radius_size <= -300
      continue
    }

    scale = Scale.fitting(parsed[0].radius)
    point = scale.point(parsed[0].placed_angle(), parsed[0].radius)
    (cosine, sine) = exact_direction(times_ten_to(angle, angle_exponent + 30))
    ticks = times_ten_to(radius, radius_exponent - scale.exponent + 30)
    expect is_within(point.x, product(ticks, cosine), max_drift)
    expect is_within(point.y, product(ticks, sine), max_drift)
  }
}
