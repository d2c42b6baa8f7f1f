// Puts the lengths that the user gives, the tolerance and the limit, on the grid.
//
// Both are rounded down to whole ticks. That goes by their decimal digits, in `whole_ticks`, except
// for the tolerance of a report in full. A tolerance also has to fit in a Length, while a limit may
// be of any size.
import big { Integer }
import ./grid { Length, Point, Scale, max_length, max_step }
import ./numerals { ten_to }
import ./zone { Circle, Zone, is_near }

pub type Tolerance = F64 where it.is_finite() and it > 0.0, "must be a number above zero"
pub type Limit = F64 where it.is_finite() and it > 0.0, "must be a number above zero"

// This is exact, where a float could round a length that's just short of a tick up to it.
pub fn whole_ticks(scale: Scale, length: F64) -> Integer {
  claim length.decimal_digits() is some((digits, exponent))
    and result.value() == (digits * big.power(10, max(exponent - scale.exponent, 0))).floor_div(
      big.power(10, max(scale.exponent - exponent, 0))
    )

  (digits, exponent) = length.decimal_digits() else panic("a length is finite")
  shift = exponent - scale.exponent
  division = ten_to(max(shift, 0)).mul_int(digits).div_rem_floor(ten_to(max(-shift, 0)))
    else panic("a power of ten isn't zero")
  division.quotient
}

// This goes through a float, as a radius does, which can round a tolerance of over 15 digits up to
// the next tick. Using `whole_ticks` here would change a report that has a point just that far off.
pub fn full_tolerance(scale: Scale, tolerance: Tolerance) -> Length {
  scale.ticks(tolerance).to_int_clamped(0, max_length)
}

// A step that's too long for the grid is cut down to fit. The part is then a speck at the center of
// its zone, so think of the cut as made in empty space, half way to the outer circle. A tolerance
// keeps its contacts if it loses just what it had inside the cut. Most steps have no cut.
pub fn shortened_tolerance(scale: Scale, tolerance: Tolerance) -> Length {
  cut_start = max_step / 2
  cut_size = ten_to(-scale.places - scale.exponent).sub_int(scale.step)

  ticks = whole_ticks(scale, tolerance)
  if clamped(ticks) <= cut_start { return clamped(ticks) }

  // One that ends inside the cut ends where the cut starts.
  max(clamped(ticks.sub(cut_size)), cut_start)
}

fn clamped(ticks: Integer) -> Length {
  if ticks.negative { 0 } else { min(ticks.to_int() else max_length, max_length) }
}

// This is why a tolerance may be clamped.
pub proof fn largest_tolerance_loses_no_contact(zone: Zone, circle: Circle, point: Point) {
  claim is_near(zone, circle, point, max_length)
}
