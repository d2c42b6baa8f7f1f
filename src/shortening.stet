// Gives an inspection fewer decimal places.
//
// Rounding each number by itself would leave points outside the printed zone. So the center is
// rounded first, and the circles, the contacts and the certificate are found again around it.
import big { Integer }
import ./evaluation { Evaluation, Tolerance, with_contacts }
import ./grid { Length, Point, Scale, max_step }
import ./inspection { Filtered, Inspection }
import ./numerals { ten_to }
import ./zone { Zone }

pub type Decimals = Int where 0 <= it <= 12

pub fn shorten(take full: Inspection, decimals: Decimals?, tolerance: Tolerance) -> Inspection {
  places = decimals else return full
  if full.measured.scale.places <= places { return full }

  scale = full.measured.scale.shortened(places)
  reach = tolerance_on(scale, tolerance)
  some(second) = full.filtered
    else return Inspection { ..full, measured: redraw(full.measured, [], scale, reach) }

  // Once the center has moved, a filtered point can be further out than any measured one.
  Inspection {
    measured: redraw(full.measured, second.found.points, scale, reach),
    filtered: Filtered { ..second, found: redraw(second.found, [], scale, reach) },
    verdict: full.verdict,
  }
}

// The new zone holds the points of `also_held` too, though they can't be its contacts.
fn redraw(full: Evaluation, also_held: [Point], scale: Scale, tolerance: Length) -> Evaluation {
  center = Point { x: scale.round(full.zone.center.x), y: scale.round(full.zone.center.y) }
  zone = Zone.around(center, full.points + also_held, scale.step)
  with_contacts(scale, full.points, tolerance, zone, full.coverage)
}

// Returns the tolerance in whole ticks. If the step was cut down to fit on the grid, that took a
// stretch out of the empty space between the part and its outer circle. A tolerance that reaches
// into that stretch loses as much of it, and so has the same contacts.
fn tolerance_on(scale: Scale, tolerance: Tolerance) -> Length {
  (digits, exponent) = tolerance.decimal_digits() else panic("a tolerance is finite")
  shift = exponent - scale.exponent
  ticks = ten_to(max(shift, 0)).mul_int(digits).div_rounded(ten_to(max(-shift, 0)), :floor)
    else panic("a power of ten isn't zero")
  removed = ten_to(-scale.places - scale.exponent).sub_int(scale.step)
  max(clamped(ticks, max_step / 2), clamped(ticks.sub(removed), 4 * max_step))
}

fn clamped(ticks: Integer, most: Length) -> Length {
  if ticks.negative { 0 } else { min(ticks.to_int() else most, most) }
}
