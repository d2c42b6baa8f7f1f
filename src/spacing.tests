import big { Integer }
import random
import ./readings

fn isolated(angles: [Str], per_turn: Int) -> Int? {
  parsed = readings.parse(angles.map(angle => "{angle} 25\n").join("")) catch _ { never }
  first_isolated_line(parsed, per_turn)
}

test "exactly the spacing is near enough, and any more isn't" {
  expect isolated(["0.1", "1.3"], 300) is none
  expect isolated(["359.1", "-719.7"], 300) is none
  expect isolated(["179.4", "-179.4"], 300) is none
  expect isolated(["0.1", "1.30000000000000000000001"], 300) == 1
  expect isolated(["179.4", "-179.39999999999999999999"], 300) == 1

  // 360 / 42 has no last digit.
  expect isolated(["0", "8.571428571428571428571428"], 42) is none
  expect isolated(["0", "8.571428571428571428571429"], 42) == 1
}

test "a repeat is no neighbor, but any other angle is" {
  expect isolated(["0", "1", "130", "490", "-230.0"], 36) == 3
  expect isolated(["130", "130.00000000000000000001"], 36) is none
}

test "an angle that's too small for any float still counts" {
  (tiny, tinier) = ("1e-99999999999999999998", "1e-99999999999999999999")
  expect isolated([tiny, "12"], 30) is none
  expect isolated(["-{tiny}", "12"], 30) == 1
  expect isolated([tiny, "-12"], 30) == 1
  expect isolated([tiny, tinier], 30) is none
  expect isolated([tiny, "-{tinier}"], 30) is none
  expect isolated([tiny, tiny], 30) == 1
}

// The angles are whole numbers of a small unit. Most are about one spacing from the one before.
test "agrees with comparing every pair of angles" (seed: u32) {
  var rng = random.new(seed)
  per_turn = rng.choice([30, 42, 300, 30_000, 6 * rng.between(5, 5000)]) else never
  places = rng.choice([3, 13, 17, 40]) else never
  degree = Integer.from_int(10).pow(places)
  turn = degree.mul_int(360)
  spacing = turn.div_rounded(Integer.from_int(per_turn), :floor) else never

  var angle = degree.mul_int(rng.choice([0, 180, rng.below(360)]) else never).sub(spacing)
  var angles = List<Integer>()
  for _ in 0..rng.between(1, 9) {
    angles.push(angle.add(turn.mul_int(rng.choice([0, 0, -1, 20]) else never)))
    step = spacing.mul_int(rng.choice([0, 1, 1, 1, -1, 2]) else never)
    angle = angle.add(step).add_int(rng.choice([0, 0, 0, 1, -1, rng.below(1000)]) else never)
  }

  rng.shuffle(edit angles)
  expected = angles.find_where(a => not angles.any(b => {
    apart = (a.sub(b).div_rem_floor(turn) else never).remainder
    not apart.is_zero()
      and [apart, turn.sub(apart)].any(arc => arc.mul_int(per_turn).compare(turn) <= 0)
  }))

  written = angles.map(units => "{units}e-{places}")
  expect isolated(written.map(text => text[..]), per_turn) == expected.map(i => i + 1)
}
