// Points on a fine grid of whole numbers, on which distances and directions compare exactly.
//
// The grid's unit is the tick, which is the 15th significant digit of the largest radius. Results
// are printed in steps of 1,000 ticks, so that rounding to the grid stays far below the last digit.
// A shortened report has longer steps.

pub const ticks_per_step = 1000
pub const max_radius = 1_000_000_000_000_000

// There's room for a center that's a hundred times as far out as any measured point.
pub const max_coordinate = 100 * max_radius

// No distance on the grid is longer, and nor is any circle's radius.
pub const max_length = 4 * max_coordinate

// Putting a reading on the grid moves each of its coordinates by at most this many ticks.
pub const max_drift = 3

// A step that would be longer than this is cut down to it, so that it fits on the grid. Either one
// dwarfs the part, whose zone then runs from 0 to 1 step around the origin.
pub const max_step = max_coordinate

pub type Step = Int where ticks_per_step <= it <= max_step
pub type Coordinate = Int where -max_coordinate <= it <= max_coordinate
pub type Length = Int where 0 <= it <= max_length
pub data Point { x: Coordinate, y: Coordinate }

pub spec fn is_in_whole_steps(center: Point) -> Bool {
  center.x % ticks_per_step == 0 and center.y % ticks_per_step == 0
}

// The square of the true distance, for claims.
pub spec fn exact_square(a: Point, b: Point) -> Int {
  (a.x - b.x) * (a.x - b.x) + (a.y - b.y) * (a.y - b.y)
}

pub fn Point.squared_distance(self, other: Point) -> i128 {
  claim result == exact_square(self, other)

  dx = i128(@x - other.x)
  dy = i128(@y - other.y)
  dx * dx + dy * dy
}

// Returns the distance, rounded down to a tick.
pub fn Point.distance(self, other: Point) -> Length {
  claim result * result <= exact_square(self, other) < (result + 1) * (result + 1)
  claim result < 3 * max_coordinate

  square = @squared_distance(other)
  var low = 0, high = 3 * max_coordinate
  while high - low > 1 {
    middle = (low + high) / 2
    if i128(middle) * middle <= square { low = middle } else { high = middle }
  }

  low
}

// Converts between ticks and the file's own unit. A tick is 10^exponent of those. A step is
// printed as 1 in the last of `places` decimal places, which is negative for tens, hundreds and so
// on.
pub type Scale { pub readonly exponent: Int, pub readonly step: Step, pub readonly places: Int }

pub fn Scale.fitting(largest_radius: F64) -> Scale {
  (digits, exponent) = largest_radius.decimal_digits() else panic("a radius is finite")
  tick = "{digits}".size + exponent - 15
  Scale { exponent: tick, step: ticks_per_step, places: -(tick + 3) }
}

// Returns the same grid, printed with fewer places.
pub fn Scale.shortened(self, places: Int) -> Scale {
  require places < @places

  step = min(10.checked_pow(-places - @exponent) else max_step, max_step)
  Scale { ..self, step, places }
}

// Rounds to the nearest whole step. A half goes away from zero.
pub fn Scale.round(self, ticks: Int) -> Int {
  claim result % @step == 0 and 2 * (result - ticks).abs() <= @step

  size = (ticks.abs() + @step / 2).round_down(@step)
  if ticks < 0 { -size } else { size }
}

// This moves the decimal point, since a power of ten to multiply by might not fit in a float.
pub fn Scale.ticks(self, length: F64) -> F64 {
  (digits, exponent) = length.decimal_digits() else panic("a length is finite")
  F64.from_decimal(digits, exponent - @exponent)
}

pub fn Scale.point(self, degrees: F64, radius: F64) -> Point {
  angle = within_turn(degrees).to_radians()
  ticks = @ticks(radius)
  Point { x: nearest_tick(ticks * angle.cos()), y: nearest_tick(ticks * angle.sin()) }
}

// Returns the same direction, from 0° up to 360°. Whole turns come off the decimal digits, since
// the float nearest to a large angle can be off by enough to put its point outside the zone.
pub fn within_turn(degrees: F64) -> F64 {
  if degrees.abs() < 360.0 { return degrees.floor_mod(360.0) }

  (digits, exponent) = degrees.decimal_digits() else panic("an angle is finite")
  if exponent < 0 {
    return F64.from_decimal(digits.floor_mod(360 * 10.pow(-exponent)), exponent)
  }

  // Every power of ten from 1,000 up leaves the same remainder, 280.
  F64((digits.floor_mod(360) * 10.pow(min(exponent, 3))) % 360)
}

fn nearest_tick(ticks: F64) -> Coordinate {
  ticks.round().to_int(-max_radius, max_radius) else panic("the scale fits every radius")
}

// Writes a whole number of steps in the file's unit, exactly.
pub fn Scale.format(self, ticks: Int) -> Text {
  require ticks % @step == 0

  sign = if ticks < 0 { "-" } else { "" }
  steps = (ticks / @step).abs()
  if @places <= 0 {
    return if steps == 0 { "0" } else { "{sign}{steps}{"0".repeat(-@places)}" }
  }

  digits = "{steps}".pad_start(@places + 1, '0')
  "{sign}{digits[..digits.size - @places]}.{digits[digits.size - @places..]}"
}
