test "angles that differ by whole turns have one direction" {
  (a, b) = each(
    ("0.1", "360.1"),
    ("0.1", "-359.9"),
    ("-0.1", "+3599e-1"),
    ("180", "-180.00"),
    ("-0", "3.6E300"),
    ("-80", "1e308"),
    ("0.12345678901234567", "360.12345678901234567"),
    ("0", "0e99999999999999999999"),
    ("1e-99999999999999999999", "10e-100000000000000000000"),
  )
  expect Direction(a) == Direction(b)
}

test "any other two differ, even if their floats don't" {
  (a, b) = each(
    ("0.1", "-0.1"),
    ("1", "10"),
    ("0.1", "0.10000000000000000001"),
    ("360", "359.99999999999999999999"),
    ("0", "-1e-400"),
    ("1e-99999999999999999998", "1e-99999999999999999999"),
  )
  expect Direction(a) != Direction(b)
}

test "whole turns come off before a direction is rounded" {
  (written, degrees) = each(
    ("9724.0626636177286", 4.0626636177286),
    ("-9715.9373363822714", 4.0626636177286),
    ("9999.12345678901234567", 279.12345678901234567),
    ("-1e23", 80.0),
    ("-720", 0.0),
    ("1e-99999999999999999999", 0.0),
    ("-1e-99999999999999999999", 360.0),
  )
  expect Direction(written).degrees() == degrees
}
