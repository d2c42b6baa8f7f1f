// Judges a part against its drawing, which may give a filter and a limit.
import big { Integer }
import ./evaluation { Evaluation, PoorSpread, evaluate, fit, is_fitted }
import ./filter { filtered_points }
import ./gaussian { Cutoff }
import ./grid { ticks_per_step }
import ./lengths { Limit, Tolerance, whole_ticks }
import ./readings { Reading }
import ./spacing { first_isolated_line }
import ./zone { is_between_circles }

// To be filtered, each reading needs another angle within a sixth of the cutoff's wave.
pub const readings_per_wave = 6

// Rounding the center, and both circles outward, can add this much to a gap.
const allowance = 4 * ticks_per_step

pub data Filtered { cutoff: Cutoff, found: Evaluation }
pub data Verdict { limit: Limit, is_within: Bool }
pub data Inspection { unfiltered: Evaluation, filtered: Filtered?, verdict: Verdict? }

// Why a part gets no report.
pub type Refusal =
  | as_measured(PoorSpread)
  | too_sparse(line: Int, Cutoff)
  | as_filtered(PoorSpread, Cutoff)

// The evaluation that's printed last, by which the part is judged.
pub fn Inspection.last(self) -> read Evaluation {
  claim if @filtered is none { identical(result, @unfiltered) }
  claim if @filtered is some(second) { identical(result, second.found) }

  if @filtered is some(filtered) { filtered.found } else { @unfiltered }
}

pub fn inspect(
  readings: [Reading],
  tolerance: Tolerance,
  cutoff: Cutoff?,
  limit: Limit?,
) -> Inspection {
  // The readings are evaluated just as they would be with no options, and that refusal comes first.
  claim if succeeds { identical(result.unfiltered, evaluate(readings, tolerance)) }
  claim evaluate never failed or fails :as_measured(_)
  claim if fails :as_measured(reason) {
    any evaluate(_, _) failed given { identical(given, reason) }
  }

  // There's a second zone just if there's a filter.
  claim if succeeds { result.filtered?.cutoff == cutoff }
  claim if succeeds and result.filtered is some(filtered) {
    identical(filtered.found, evaluate_filtered(readings, result.unfiltered, filtered.cutoff))
  }

  // Any other refusal is the filter's.
  claim succeeds or fails :as_measured(_) or (cutoff is not none and evaluate_filtered failed _)

  // There's a verdict just if there's a limit, and it's about the last zone.
  claim if succeeds { (result.verdict is none) == (limit is none) }
  claim if succeeds and result.verdict is some(verdict) {
    limit is some(given)
      and identical(verdict.limit, given)
      and verdict.is_within == meets(result.last(), given)
  }

  unfiltered = evaluate(readings, tolerance) catch reason { fail Refusal.as_measured(reason) }
  var inspection = Inspection { unfiltered, filtered: none, verdict: none }
  if cutoff is some(given) {
    found = evaluate_filtered(readings, inspection.unfiltered, given)
    inspection.filtered = Filtered { cutoff: given, found }
  }

  if limit is some(given) {
    inspection.verdict = Verdict { limit: given, is_within: is_within(inspection.last(), given) }
  }

  inspection
}

fn evaluate_filtered(readings: [Reading], unfiltered: Evaluation, cutoff: Cutoff) -> Evaluation {
  require readings.size > 0

  // The points are the filtered ones, with the same decimal places and tolerance as before. Working
  // them out is only tested.
  claim if succeeds {
    result.points == filtered_points(readings, unfiltered.scale, unfiltered.zone.center, cutoff)
      and result.points.size == readings.size
      and result.scale == unfiltered.scale
      and result.tolerance == unfiltered.tolerance
  }

  claim if succeeds { is_fitted(result) }

  // Each filtered point is in the first zone too. This is checked on every call.
  claim if succeeds {
    every point in result.points { is_between_circles(unfiltered.zone, point) }
  }

  // Sparse readings are never smoothed. Finding them is only tested.
  claim if succeeds { first_isolated_line(readings, 6 * cutoff) is none }
  claim if fails :too_sparse(line, given) {
    given == cutoff and first_isolated_line(readings, 6 * cutoff) == line
  }

  // The only other refusal is the one that the filtered points get.
  claim succeeds or fails :too_sparse(_, _) or fails :as_filtered(_, _)
  claim if fails :as_filtered(reason, given) {
    given == cutoff and any fit(_, _, _) failed spread { identical(spread, reason) }
  }

  if first_isolated_line(readings, readings_per_wave * cutoff) is some(line) {
    fail Refusal.too_sparse(line, cutoff)
  }

  points = filtered_points(readings, unfiltered.scale, unfiltered.zone.center, cutoff)
  if not points.all(point => unfiltered.zone.contains(point)) {
    panic("a mean of distances is between the least and the greatest")
  }

  fit(unfiltered.scale, points, unfiltered.tolerance) catch reason {
    fail Refusal.as_filtered(reason, cutoff)
  }
}

// Whether the gap is at most the limit plus 4 in its last digit, with both as they're printed.
pub spec fn meets(found: Evaluation, limit: F64) -> Bool {
  limit.decimal_digits() is some((digits, exponent))
    and (found.zone.outer - found.zone.inner - 4000)
        * big.power(10, max(found.scale.exponent - exponent, 0))
      <= digits * big.power(10, max(exponent - found.scale.exponent, 0))
}

// A gap is in whole ticks, so the limit's fraction of a tick makes no difference.
fn is_within(found: Evaluation, limit: Limit) -> Bool {
  claim result == meets(found, limit)

  Integer.from_int(found.zone.gap() - allowance).compare(whole_ticks(found.scale, limit)) <= 0
}
