// A tick is 1e-13 here.
const scale = Scale.fitting(25.0)

test "a tolerance is as many ticks in a shortened report as in a full one" {
  (tolerance, ticks) = each((0.0003, 3_000_000_000), (2.5e-13, 2), (5e-324, 0), (1e300, max_length))
  expect full_tolerance(scale, tolerance) == ticks
  expect shortened_tolerance(scale.shortened(4), tolerance) == ticks
}

test "only a full report rounds a long tolerance up to a tick" {
  tolerance = 0.000059999999999999995
  expect full_tolerance(scale, tolerance) == 600_000_000
  expect shortened_tolerance(scale.shortened(4), tolerance) == 599_999_999
}

// The last place is 1e18 ticks, and is cut down to 1e17.
test "a tolerance loses just what it had inside a step's cut" {
  cut = Scale.fitting(0.00025).shortened(0)
  (tolerance, hundredths) = each((0.04, 4), (0.05, 5), (0.5, 5), (0.95, 5), (0.96, 6), (1.0, 10))
  expect shortened_tolerance(cut, tolerance) == hundredths * 10.pow(16)
}
