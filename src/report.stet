// Puts a result or a refusal into words.
import unicode
import ./coverage { Coverage, max_swing }
import ./evaluation { Evaluation, PoorSpread, min_angles }
import ./gaussian { Cutoff }
import ./inspection { Inspection, Refusal, readings_per_wave }
import ./readings { Reading }
import ./zone { finest_tolerance_steps }

// A report warns of an unmeasured stretch of more degrees than this.
const max_quiet_stretch = 100.0

pub fn describe(inspection: Inspection, readings: [Reading]) -> Text {
  var text = describe_zone(inspection.unfiltered, readings)
  if inspection.filtered is some(filtered) {
    text.add("\n{filter_name(filtered.cutoff)}\n\n")
    text.add(describe_zone(filtered.found, readings))
  }

  if inspection.verdict is some(verdict) {
    text.add("\n{if verdict.is_within { "within" } else { "over" }} the limit of {verdict.limit}\n")
  }

  text
}

fn filter_name(cutoff: Cutoff) -> Text { "filtered at {cutoff} undulations per revolution" }

fn describe_zone(found: Evaluation, readings: [Reading]) -> Text {
  (scale, zone) = (found.scale, found.zone)
  lengths = unicode.format_table(
    [
      ["center x", scale.format(zone.center.x)],
      ["center y", scale.format(zone.center.y)],
      ["outer radius", scale.format(zone.outer)],
      ["inner radius", scale.format(zone.inner)],
      ["gap", scale.format(zone.gap())],
    ],
    [:left, :right],
  )
  spread = "{readings.size} points, with a swing of {swing_text(found.coverage)} (at most {max_swing} is accepted)"
  outer = contact_table("outer", found.outer_contacts, found, readings)
  inner = contact_table("inner", found.inner_contacts, found, readings)
  warning = stretch_warning(found.coverage)
  "{lengths}\n{spread}\n{warning}{certification(found, readings)}\n\n{outer}\n{inner}"
}

// Returns a whole line, or nothing. The stretch is judged as it would be printed.
fn stretch_warning(coverage: Coverage) -> Text {
  degrees = coverage.widest_stretch.round_to(1)
  if degrees <= max_quiet_stretch { return "" }
  "warning: a stretch of {degrees.to_fixed(1)} degrees wasn't measured, so the whole part may be less round\n"
}

fn certification(found: Evaluation, readings: [Reading]) -> Text {
  if found.certificate is some(certificate) {
    lines = certificate.contacts.map(i => readings[i].line)
    return "certified by lines {lines[0]} (outer), {lines[1]} (inner), {lines[2]} (outer) and {lines[3]} (inner)"
  }

  var text = "not certified: no four contacts in different directions alternate between the circles"
  finest_tolerance = finest_tolerance_steps * found.scale.step
  if found.tolerance < finest_tolerance {
    finest = found.scale.format(finest_tolerance)
    text.add("\nA tolerance below {finest} is too fine for the printed digits.")
  }

  if found.lost_certificate { text.add("\nThis zone is certified without --decimals.") }
  text
}

fn contact_table(circle: Str, contacts: [Int], found: Evaluation, readings: [Reading]) -> Text {
  heading = "{contacts.size.with_noun("{circle} contact", "{circle} contacts")}\n"
  if contacts.is_empty() { return heading }

  var rows: List<List<Text>> = [["line", "angle", "radius", "distance"]]
  for i in contacts {
    reading = readings[i]
    distance = found.points[i].distance(found.zone.center)
    rows.push([
      "{reading.line}",
      "{reading.angle}",
      "{reading.radius}",
      found.scale.format(found.scale.round(distance)),
    ])
  }

  heading + unicode.format_table(rows, [:right, :right, :right, :right])
}

pub fn explain(refusal: Refusal, readings: [Reading]) -> Text {
  match refusal {
    :as_measured(spread) => explain_spread(spread, readings)
    :too_sparse(line, cutoff) => explain_spacing(line, cutoff)
    :as_filtered(spread, cutoff) =>
      "after the points were {filter_name(cutoff)}:\n{explain_spread(spread, readings)}"
  }
}

// The spacing is rounded down, so that it's always enough.
fn explain_spacing(line: Int, cutoff: Cutoff) -> Text {
  spacing = F64.from_decimal(360_000_000 / (readings_per_wave * cutoff), -6)
  "the readings are too sparse for --filter {cutoff}.\n"
    + "Each needs a different angle within {spacing} degrees of its own, and line {line} has none.\n"
    + "Measure at more angles, or filter at a lower N."
}

fn explain_spread(spread: PoorSpread, readings: [Reading]) -> Text {
  advice = "Measure at more angles, spread around the part."
  match spread {
    :too_few_angles(count) => "it takes at least {min_angles} different angles to show any error of form, and the file has {count}.\n{advice}"
    :narrow_angles(coverage) => "the angles cover too little of the circle.\n{shortfall(coverage)}\n{advice} Angles are read as degrees."
    :narrow_arc(coverage) => "seen from the best center, the points cover too little of the circle.\n{shortfall(coverage)}\n{radius_range(readings)}\n{advice}"
    :nearly_straight => "the points lie almost in a straight band, so a tiny error could move the center without limit.\n{radius_range(readings)}\n{advice}"
  }
}

// If the angles are well spread, a mistyped radius may be the cause. Ties go to the first line.
fn radius_range(readings: [Reading]) -> Text {
  require readings.size > 0

  smallest = readings.min_by(reading => reading.radius) else never
  largest = readings.max_by(reading => reading.radius) else never
  "The radii run from {smallest.radius} (line {smallest.line}) to {largest.radius} (line {largest.line}). Check those readings first."
}

fn shortfall(coverage: Coverage) -> Text {
  swing = if coverage.swing() > 1e6 { "over a million" } else { swing_text(coverage) }
  "The widest unmeasured stretch is {coverage.widest_stretch.to_fixed(1)} degrees.\n"
    + "A measuring error could swing the center by {swing} times its own size, and at most {max_swing} is accepted."
}

// This rounds up, so that a refused swing never looks as if it met the limit.
fn swing_text(coverage: Coverage) -> Text {
  ((coverage.swing() * 100.0).ceil() / 100.0).to_fixed(2)
}
