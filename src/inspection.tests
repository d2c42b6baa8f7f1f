import ./readings

// Returns an oval whose gap is printed as `depth` + 2 in its last digit, which is 10^unit.
fn oval(depth: Int, unit: Int) -> List<Reading> {
  (outer, inner) = ("{250_000_000_000 + depth}e{unit}", "250000000000e{unit}")
  readings.parse("0 {outer}\n90 {inner}\n180 {outer}\n270 {inner}\n") catch _ { never }
}

fn passes(part: [Reading], limit: Limit) -> Bool {
  (inspect(part, 1.0, none, limit).verdict else never).is_within
}

type Unit = Int where -290 <= it <= 290
type Depth = Int where 3 <= it <= 10_000_000_000

test "a gap may be over the limit by 4 in its last digit, and no more" (depth: Depth, unit: Unit) {
  part = oval(depth, unit)
  least = F64.from_decimal(depth - 2, unit)
  expect passes(part, least)
  expect not passes(part, least.nextafter(0.0))
}

test "a limit may be of any size" {
  unit = each(-290, 0, 290)
  expect passes(oval(1000, unit), F64.max_value())
  expect not passes(oval(1000, unit), 5e-324)
  expect passes(oval(0, unit), 5e-324)
}
