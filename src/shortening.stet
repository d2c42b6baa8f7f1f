// Gives an inspection fewer decimal places.
//
// Rounding each number by itself would leave points outside the printed zone. So the center is
// rounded first, and the circles, the contacts and the certificate are found again around it.
import ./evaluation { Evaluation, is_true_of_its_points, with_contacts }
import ./grid { Length, Point, Scale }
import ./inspection { Filtered, Inspection }
import ./lengths { Tolerance, shortened_tolerance }
import ./zone { Zone }

pub type Decimals = Int where 0 <= it <= 12

// Whether `short` has the same points and swing, with a zone that's true of them in its own steps,
// around the nearest center. It's marked as having lost its certificate just if it has.
spec fn is_redrawn(short: Evaluation, full: Evaluation, also_held: [Point]) -> Bool {
  is_true_of_its_points(short, also_held)
    and short.points == full.points
    and identical(short.coverage, full.coverage)
    and is_nearest(short.zone.center.x, full.zone.center.x, short.scale.step)
    and is_nearest(short.zone.center.y, full.zone.center.y, short.scale.step)
    and short.lost_certificate == (full.certificate is not none and short.certificate is none)
}

spec fn is_nearest(short: Int, full: Int, step: Int) -> Bool { 2 * (short - full).abs() <= step }

pub fn shorten(take full: Inspection, decimals: Decimals?, tolerance: Tolerance) -> Inspection {
  // The part is within its limit, or over it, just as it was.
  claim identical(result.verdict, full.verdict)
  claim result.filtered?.cutoff == full.filtered?.cutoff

  // Nothing changes unless there are places to drop.
  claim (decimals is some(asked) and asked < full.unfiltered.scale.places)
    or identical(result, full)

  // Otherwise each zone is redrawn, and the first holds the filtered points too. Working out the
  // step and the tolerance in ticks is only tested.
  claim if decimals is some(asked) and asked < full.unfiltered.scale.places {
    result.unfiltered.scale == full.unfiltered.scale.shortened(asked)
      and result.unfiltered.scale.places == asked
      and result.unfiltered.tolerance == shortened_tolerance(result.unfiltered.scale, tolerance)
      and if full.filtered is none { is_redrawn(result.unfiltered, full.unfiltered, []) }
      and if full.filtered is some(long) {
        result.filtered is some(short)
          and short.found.scale == result.unfiltered.scale
          and short.found.tolerance == result.unfiltered.tolerance
          and is_redrawn(result.unfiltered, full.unfiltered, long.found.points)
          and is_redrawn(short.found, long.found, [])
      }
  }

  places = decimals else return full
  if full.unfiltered.scale.places <= places { return full }

  scale = full.unfiltered.scale.shortened(places)
  reach = shortened_tolerance(scale, tolerance)
  some(second) = full.filtered
    else return Inspection { ..full, unfiltered: redraw(full.unfiltered, [], scale, reach) }

  // Once the center has moved, a filtered point can be further out than any measured one.
  Inspection {
    unfiltered: redraw(full.unfiltered, second.found.points, scale, reach),
    filtered: Filtered { ..second, found: redraw(second.found, [], scale, reach) },
    verdict: full.verdict,
  }
}

// The new zone holds the points of `also_held` too, though they can't be its contacts.
fn redraw(full: Evaluation, also_held: [Point], scale: Scale, tolerance: Length) -> Evaluation {
  claim result.scale == scale and result.tolerance == tolerance
  claim is_redrawn(result, full, also_held)

  center = Point { x: scale.round(full.zone.center.x), y: scale.round(full.zone.center.y) }
  zone = Zone.around(center, full.points + also_held, scale.step)
  var short = with_contacts(scale, full.points, tolerance, zone, full.coverage)
  short.lost_certificate = full.certificate is not none and short.certificate is none
  short
}
