// Judges a part against its drawing.
import ./evaluation { Evaluation, Tolerance, evaluate }
import ./grid { ticks_per_step }
import ./numerals { ten_to }
import ./readings { Reading }

pub type Limit = F64 where it.is_finite() and it > 0.0, "must be a number above zero"

// Rounding the center, and both circles outward, can add this much to a gap.
const allowance = 4 * ticks_per_step

pub data Verdict { limit: Limit, is_within: Bool }
pub data Inspection { measured: Evaluation, verdict: Verdict? }

pub fn inspect(readings: [Reading], tolerance: Tolerance, limit: Limit?) -> Inspection {
  claim if succeeds { identical(result.measured, evaluate(readings, tolerance)) }

  // There's a verdict just if there's a limit, and it's about the zone that's printed.
  claim if succeeds { (result.verdict is none) == (limit is none) }
  claim if succeeds and result.verdict is some(verdict) {
    limit is some(given)
      and identical(verdict.limit, given)
      and verdict.is_within == meets(result.measured, given)
  }

  measured = evaluate(readings, tolerance)
  verdict = limit.map(given => Verdict { limit: given, is_within: is_within(measured, given) })
  Inspection { measured, verdict }
}

// Whether the gap is at most the limit plus 4 in its last digit, with both as they're printed.
pub spec fn meets(found: Evaluation, limit: F64) -> Bool {
  limit.decimal_digits() is some((digits, exponent))
    and (found.zone.outer - found.zone.inner - 4000)
        * 10.power(max(found.scale.exponent - exponent, 0))
      <= digits * 10.power(max(exponent - found.scale.exponent, 0))
}

// This compares decimal digits, since a float could round a part that's just over to the limit.
fn is_within(found: Evaluation, limit: Limit) -> Bool {
  claim result == meets(found, limit)

  (digits, exponent) = limit.decimal_digits() else panic("a limit is finite")
  shift = exponent - found.scale.exponent
  gap = ten_to(max(-shift, 0)).mul_int(found.zone.gap() - allowance)
  gap.compare(ten_to(max(shift, 0)).mul_int(digits)) <= 0
}
