// Readings that are too few or too poorly spread to get a zone.
import big { Integer }
import random
import server/scenarios { CommandResult, run_command }
import ./helpers/printed { number }
import ./helpers/tool { refused, with_tool }

fn too_few_angles(count: Int) -> CommandResult {
  refused([
    "it takes at least 4 different angles to show any error of form, and the file has {count}.",
    "Measure at more angles, spread around the part.",
  ])
}

// Writes `units` times 10^-places in one of the ways that a person or a program might.
fn spelled(units: Integer, places: Int, edit rng: random.Rng) -> Text {
  sign = if units.negative { "-" } else { rng.choice(["", "+"]) else never }
  padding = rng.below(3)
  digits = units.abs().decimal().pad_start(places + rng.below(3), '0') + "0".repeat(padding)
  plain_point = digits.size - places - padding
  point = if rng.below(2) == 0 { plain_point } else { rng.between(0, digits.size) }
  fraction = if point < digits.size or rng.below(2) == 0 { ".{digits[point..]}" } else { "" }
  exponent = if point == plain_point {
    ""
  } else {
    "{rng.choice(["e", "E"]) else never}{plain_point - point}"
  }

  "{sign}{digits[..point]}{fraction}{exponent}"
}

test "each refusal says why, and prints no zone" with scenarios {
  advice = "Measure at more angles, spread around the part."
  with_tool(() => {
    expect run_command("- -t 1", input: "0 5\n120 5\n240 5\n") == too_few_angles(3)
    expect run_command("- -t 1", input: "0 5\n30 5\n45 5\n90 5\n") == refused([
      "the angles cover too little of the circle.",
      "The widest unmeasured stretch is 270.0 degrees.",
      "A measuring error could swing the center by 6.83 times its own size, and at most 5 is accepted.",
      "{advice} Angles are read as degrees.",
    ])
    expect run_command("- -t 1", input: "0 5\n180 5\n360.00001 5\n540.00001 5\n").stderr
      .contains("over a million times")
    expect run_command("- -t 1", input: "-60 1.9\n-20 1.06\n20 1.06\n60 1.9\n").stderr.starts_with(
      "roundness: refused: seen from the best center, the points cover too little of the circle.\n"
    )
    expect run_command("- -t 1", input: "-60 2\n0 1\n45 1.4142135623730951\n60 2\n") == refused([
      "the points lie almost in a straight band, so a tiny error could move the center without limit.",
      "The radii run from 1 (line 2) to 2 (line 1). Check those readings first.",
      advice,
    ])
  })
}

test "two small clusters on opposite sides are refused" with scenarios {
  with_tool(() => {
    expect run_command("- -t 0.0003", input: "-10 25\n0 25\n10 25\n170 25\n180 25\n190 25\n")
      == refused([
        "the angles cover too little of the circle.",
        "The widest unmeasured stretch is 160.0 degrees.",
        "A measuring error could swing the center by 5.76 times its own size, and at most 5 is accepted.",
        "Measure at more angles, spread around the part. Angles are read as degrees.",
      ])
  })
}

test "a part that's measured at only three angles gets no zone" with scenarios {
  (input, count) = each(
    ("0 25\n120 25\n240 25\n360 25.001\n", 3),
    ("0.1 25\n120 25.01\n240 25.3\n-359.9 25.001\n480 25.01\n", 3),
    ("0 5\n180 5\n360 5\n540 5\n", 2),
    ("# nothing\n", 0),
  )
  with_tool(() => {
    expect run_command("- -t 0.0001", input: input) == too_few_angles(count)
  })
}

// The angles are whole numbers of a unit that may be far finer than a float can hold. Some are
// mirror images, and some are just one unit apart.
test "angles are the same if and only if whole turns part them" (seed: u32) with scenarios {
  var rng = random.new(seed)
  places = rng.choice([0, 1, 3, 13, 17, 40, 400]) else never
  degree = Integer.from_int(10).pow(places)
  turn = degree.mul_int(360)
  angles = List.filled_by(rng.between(1, 5), _ => {
    whole = degree.mul_int(rng.choice([0, 1, 100, 120, 180]) else never)
    fraction = degree.div_rounded(Integer.from_int(rng.choice([1, 7, 10]) else never), :floor)
    whole.add(fraction else never).sub(degree).add_int(rng.below(2)).mul_int(rng.below(2) * 2 - 1)
  })

  var file = "", different = List<Integer>()
  for _ in 0..rng.between(1, 12) {
    angle = rng.choice(angles) else never
    turns = rng.choice([0, 0, 1, -1, rng.between(-27, 27)]) else never
    file.add("{spelled(angle.add(turn.mul_int(turns)), places, edit rng)} 25.00{rng.below(3)}\n")
    different.push_unique((angle.div_rem_floor(turn) else never).remainder)
  }

  with_tool(() => {
    result = run_command("- -t 0.0001", input: file)
    if different.size < 4 {
      expect result == too_few_angles(different.size)
    } else {
      expect not result.stdout.is_empty()
        or result.stderr.contains("cover too little")
        or result.stderr.contains("straight band")
    }
  })
}

test "a refusal that a mistyped radius may have caused points to it" with scenarios {
  advice = "Measure at more angles, spread around the part."
  slipped =
    "0 25.001\n45 25.002\n90 25003\n135 25.001\n180 24.999\n225 24.998\n270 24.999\n315 25\n"
  band = "angle,radius\n0,25000\n60,25\n120,25\n180,25000\n240,25\n300,25\n"
  with_tool(() => {
    expect run_command("- -t 0.0001", input: slipped) == refused([
      "seen from the best center, the points cover too little of the circle.",
      "The widest unmeasured stretch is 179.9 degrees.",
      "A measuring error could swing the center by 499.57 times its own size, and at most 5 is accepted.",
      "The radii run from 24.998 (line 6) to 25003 (line 3). Check those readings first.",
      advice,
    ])
    expect run_command("- -t 0.0001", input: band) == refused([
      "the points lie almost in a straight band, so a tiny error could move the center without limit.",
      "The radii run from 25 (line 3) to 25000 (line 2). Check those readings first.",
      advice,
    ])
  })
}

// Few radii are used, so that the smallest and the largest are often on several lines.
test "a refusal gives the range of the radii just if the angles passed" (seed: u32) with scenarios {
  var rng = random.new(seed)
  (count, arc) = (rng.between(3, 12), rng.choice([90, 360, 360, 360]) else never)
  wild = rng.choice(["25003", "2.5003e4", "2.5e30", "0.025"]) else never
  var file = "", lines = List<(F64, Int)>()
  for i in 0..count {
    radius = rng.choice(["25", "25.000", "25.002", "24.998", wild]) else never
    file.add(rng.choice(["", "", "\n", "# 45 2\n"]) else never)
    file.add("{i * arc / count} {radius}\n")
    lines.push((number(radius), file.count("\n")))
  }

  (smallest, smallest_line) = lines.sorted()[0]
  (largest, largest_line) = lines.sorted_by(line => (-line.0, line.1))[0]
  ending = [
    "The radii run from {smallest} (line {smallest_line}) to {largest} (line {largest_line}). Check those readings first.",
    "Measure at more angles, spread around the part.\n",
  ]
  with_tool(() => {
    result = run_command("- -t 0.0001", input: file)
    if result.exit_code == 3 and count >= 4 and arc == 360 {
      expect result.stdout == "" and result.stderr.ends_with(".\n{ending.join("\n")}")
    } else {
      expect not (result.stdout + result.stderr).contains("The radii")
    }
  })
}
