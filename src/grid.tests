test "a distance is rounded down" {
  origin = Point { x: 0, y: 0 }
  expect origin.distance(origin) == 0
  expect origin.distance(Point { x: -3, y: 4 }) == 5
  expect origin.distance(Point { x: 4, y: 4 }) == 5

  corner = Point { x: max_coordinate, y: max_coordinate }
  opposite = Point { x: -max_coordinate, y: -max_coordinate }
  expect corner.distance(opposite) == 282_842_712_474_619_009
}

test "angles are in degrees, counterclockwise from the x axis, and wrap around" {
  scale = Scale.fitting(2.0)
  turns = each(0.0, 360.0, -720.0)
  expect scale.point(turns, 2.0) == Point { x: 200_000_000_000_000, y: 0 }
  expect scale.point(turns + 90.0, 1.0) == Point { x: 0, y: 100_000_000_000_000 }
  expect scale.point(turns + 210.0, 2.0)
    == Point { x: -173_205_080_756_888, y: -100_000_000_000_000 }
}

test "a radius of any size fits, with 15 digits" {
  radius = each(5e-324, 1e-9, 0.9999999999999999, 1.0, 25.4, 1e22, F64.max_value())
  expect max_radius / 10 <= Scale.fitting(radius).point(0.0, radius).x <= max_radius
}

test "lengths are written to the 12th digit of the largest radius" {
  expect Scale.fitting(25.4).format(254_000_000_001_000) == "25.4000000001"
  expect Scale.fitting(25.4).format(-12_000) == "-0.0000000012"
  expect Scale.fitting(25.4).format(0) == "0.0000000000"
  expect Scale.fitting(0.005).format(500_000_000_000_000) == "0.00500000000000"
  expect Scale.fitting(5e11).format(7000) == "7"
  expect Scale.fitting(5e13).format(-7000) == "-700"
  expect Scale.fitting(5e13).format(0) == "0"
}
