const long = Vector { x: i128(1) << 65, y: 0 }

test "quarter turns are exact" {
  expect long.rotated(0) == long and long.rotated(turn) == long
  expect long.rotated(turn / 4) == Vector { x: 0, y: long.x }
  expect long.rotated(-turn / 2) == Vector { x: -long.x, y: 0 }
  expect long.bearing() == 0 and Vector { x: 0, y: 0 }.bearing() == 0
}

// A sine of 1/2 is right to 17 digits if it's within 300 of 2^64.
test "a rotation is right to more digits than a float has" {
  expect (long.rotated(each(turn / 12, turn / 2 - turn / 12)).y - long.x / 2).abs() < 300
  expect (long.rotated(each(turn / 6, -turn / 6)).x - long.x / 2).abs() < 300
}

type Bearing = Int where -turn <= it <= turn

test "a bearing is read back to a few parts in a turn" (bearing: Bearing) {
  expect (long.rotated(bearing).bearing() - bearing + 4).floor_mod(turn) <= 8
}
