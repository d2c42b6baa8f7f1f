import ./inspection { inspect }
import ./readings

fn shortened(file: Str, tolerance: Tolerance, places: Decimals, cutoff: Int? = none) -> Inspection {
  shorten(inspect(readings.parse(file), tolerance, cutoff, none), places, tolerance)
}

fn lengths(found: Evaluation) -> Text {
  zone = found.zone
  [zone.center.x, zone.center.y, zone.outer, zone.inner].map(n => found.scale.format(n)).join(" ")
}

// Around (0.0049, 0), the radii are 25.0099 and 25.0001.
const offset_oval = "0 25.0148\n90 25.0001\n180 25.005\n270 25.0001\n"

test "the circles are drawn again around the rounded center" {
  expect lengths(shortened(offset_oval, 0.01, 2).unfiltered) == "0.00 0.00 25.02 25.00"
}

test "the contacts and the certificate are those of the shortened circles" {
  tight = shortened(offset_oval, 0.01, 2).unfiltered
  expect tight.outer_contacts == [0] and tight.inner_contacts == [1, 2, 3]
  expect tight.certificate is none

  loose = shortened(offset_oval, 0.015, 2).unfiltered
  expect loose.outer_contacts == [0, 2] and loose.inner_contacts == [0, 1, 2, 3]
  expect loose.certificate is not none
}

test "a part that's far smaller than the last place has the right contacts" {
  unit = each(-4, -5, -6, -7, -14)
  file = "0 4e{unit}\n90 2e{unit}\n180 4e{unit}\n270 2e{unit}\n"
  between = F64.from_decimal(3, unit)
  (tolerance, outer, inner) = each(
    (between / 3.0, 0, 0),
    (between, 0, 2),
    (0.5, 0, 4),
    (F64.from_decimal(10.pow(-unit) - 5, unit), 0, 4),
    (F64.from_decimal(10.pow(-unit) - 3, unit), 2, 4),
    (1.0, 4, 4),
    (1e300, 4, 4),
  )
  found = shortened(file, tolerance, 0).unfiltered
  expect lengths(found) == "0 0 1 0"
  expect (found.outer_contacts.size, found.inner_contacts.size) == (outer, inner)
}

// The center, at (0.48, 0), is rounded to the origin. From there, the filtered point at 0° is at
// 26.0007, which is beyond every reading.
test "the first zone is widened if a filtered point would be outside it" {
  file = """
    -10 25.997\n0 25.995\n10 25.997\n80 25.4\n90 25.315\n100 25.231
    170 25.042\n180 25.035\n190 25.042\n260 25.231\n270 25.315\n280 25.4
    """
  expect lengths(shortened(file, 3.0, 0).unfiltered) == "0 0 26 25"
  expect lengths(shortened(file, 3.0, 0, cutoff: 5).unfiltered) == "0 0 27 25"
}
