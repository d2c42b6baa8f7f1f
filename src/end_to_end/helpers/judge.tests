// The claims stop at a report's text. So this judges that text by the file's, as an inspector
// would.
import ./parts { Spot }
import ./printed { Contact, PrintedZone, Report, number }

// All that differs between judging a plain report, a filtered one and a shortened one.
pub data Terms {
  tolerance: F64,
  places: Int,    // the decimal places that it should have, which are negative for tens and so on
  blur: F64,      // how far off the test's own floats may put a point
  may_tie: Bool,  // whether a point may be so near the tolerance's edge that floats can't judge it
}

// The size of 1 in the last place.
pub fn Terms.step(self) -> F64 { 10.0.powi(-@places) }

pub fn expect_true_report(report: Report, spots: [Spot], terms: Terms) {
  zone = report.zone
  expect report.spread.starts_with("{spots.size} points,")
  expect_true_lengths(report, terms)
  expect_held(zone, spots)
  expect_true_contacts(report.outer_contacts, zone, zone.outer, spots, terms)
  expect_true_contacts(report.inner_contacts, zone, zone.inner, spots, terms)
  expect_true_certificate(report, spots, terms)
}

pub fn expect_held(zone: PrintedZone, spots: [Spot]) {
  expect spots.all(spot => zone.inner < spot.distance(zone) < zone.outer)
}

fn expect_true_lengths(report: Report, terms: Terms) {
  expect report.written_lengths.all(word => has_places(word, terms.places))

  [_, _, outer, inner, gap] =
    report.written_lengths.map(word => word.replace(".", "").to_int() else never) else never
  expect gap == outer - inner
}

// Adding 0 takes the minus sign off a zero, which mustn't have one.
fn has_places(word: Str, places: Int) -> Bool {
  word == (number(word) + 0.0).to_fixed(max(places, 0))
}

fn expect_true_contacts(
  listed: [Contact],
  zone: PrintedZone,
  radius: F64,
  spots: [Spot],
  terms: Terms,
) {
  touching = spots.filter(spot => {
    clearance = (spot.distance(zone) - radius).abs()
    is_tied = terms.may_tie and clearance.is_near(terms.tolerance, terms.blur)
    if is_tied { lists(listed, spot.row.line) } else { clearance <= terms.tolerance }
  })

  expect listed.map(contact => (contact.line, contact.angle, contact.radius))
    == touching.map(spot => (spot.row.line, spot.row.angle, spot.row.radius))
  for i, contact in listed {
    expect has_places(contact.written_distance, terms.places)
    expect number(contact.written_distance)
      .is_near(touching[i].distance(zone), terms.step() / 2.0 + terms.blur)
  }
}

fn lists(contacts: [Contact], line: Int) -> Bool { contacts.any(contact => contact.line == line) }

// Only a tolerance that's too fine for the digits excuses a report that has none.
fn expect_true_certificate(report: Report, spots: [Spot], terms: Terms) {
  cited = report.certificate else {
    expect terms.tolerance < 3.0 * terms.step()
    return
  }

  expect cited.size == 4
  for i, line in cited {
    expect lists(if i % 2 == 0 { report.outer_contacts } else { report.inner_contacts }, line)
  }

  // Four different directions that are in order make just one turn between them.
  bearings = cited.map(
    line => (spots.first_where(spot => spot.row.line == line) else never).bearing(report.zone)
  )
  arcs = List.filled_by(4, i => (bearings[(i + 1) % 4] - bearings[i]).floor_mod(360.0))
  expect arcs.all(arc => arc > 0.0) and arcs.sum().is_near(360.0, 1e-9)
}
