// These tests run the real main on a simulated machine.
import big { Integer }
import random
import server/scenarios { CommandResult, run_command, start_command }

// Around (3, 0), these are at (5, 0), (0, 4), (-5, 0), (0, -4) and (4.5, 0).
const oval =
  "# an oval\nangle,radius\n0,8\n53.13010235415598,5\n180,2\n-53.13010235415598,5\n360,7.5\n"

fn with_tool(scene: fn()) {
  scenarios.run(main, autostart: false, files: [("oval", oval)], scene)
}

fn refused(lines: [Str]) -> CommandResult {
  CommandResult { exit_code: 3, stderr: "roundness: refused: {lines.join("\n")}\n" }
}

test "prints the zone, the certificate and the contacts" with scenarios {
  expected = """
    center x      3.00000000000
    center y      0.00000000000
    outer radius  5.00000000001
    inner radius  3.99999999999
    gap           1.00000000002

    5 points, with a swing of 1.42 (at most 5 is accepted)
    certified by lines 3 (outer), 4 (inner), 5 (outer) and 6 (inner)

    2 outer contacts
    line  angle  radius       distance
       3      0       8  5.00000000000
       5    180       2  5.00000000000

    2 inner contacts
    line               angle  radius       distance
       4   53.13010235415598       5  4.00000000000
       6  -53.13010235415598       5  4.00000000000

    """
  with_tool(() => {
    expect run_command("oval --tolerance 0.001") == CommandResult { stdout: expected }
    expect run_command("- -t 0.001", input: oval) == CommandResult { stdout: expected }
  })
}

test "a wider tolerance adds contacts, and leaves the zone alone" with scenarios {
  with_tool(() => {
    (tight, loose) = (run_command("oval -t 0.49").stdout, run_command("oval -t 0.51").stdout)
    expect tight.contains("2 outer contacts") and tight.contains("2 inner contacts")
    expect loose.contains("3 outer contacts") and loose.contains("3 inner contacts")
    expect tight.lines()[..5] == loose.lines()[..5]
  })
}

test "a result without four alternating contacts is printed, but not certified" with scenarios {
  verdict =
    "\nnot certified: no four contacts in different directions alternate between the circles\n"
  with_tool(() => {
    three = run_command("- -t 0.1", input: "0 5\n120 5\n240 5\n360.0000000000001 5\n")
    expect three.exit_code == 1 and three.stdout.contains("{verdict}\n4 outer contacts")

    fine = run_command("oval -t 1e-15")
    expect fine.exit_code == 1
    expect fine.stdout.contains("{verdict}A tolerance below 0.00000000003 is too fine")
  })
}

test "each refusal says why, and prints no zone" with scenarios {
  advice = "Measure at more angles, spread around the part."
  with_tool(() => {
    expect run_command("- -t 1", input: "0 5\n120 5\n240 5\n") == too_few_angles(3)
    expect run_command("- -t 1", input: "0 5\n30 5\n45 5\n90 5\n") == refused([
      "the angles cover too little of the circle.",
      "The widest unmeasured stretch is 270.0 degrees.",
      "A measuring error could swing the center by 6.83 times its own size, and at most 5 is accepted.",
      "{advice} Angles are read as degrees.",
    ])
    expect run_command("- -t 1", input: "0 5\n180 5\n360.00001 5\n540.00001 5\n").stderr
      .contains("over a million times")
    expect run_command("- -t 1", input: "-60 1.9\n-20 1.06\n20 1.06\n60 1.9\n").stderr.starts_with(
      "roundness: refused: seen from the best center, the points cover too little of the circle.\n"
    )
    expect run_command("- -t 1", input: "-60 2\n0 1\n45 1.4142135623730951\n60 2\n") == refused([
      "the points lie almost in a straight band, so a tiny error could move the center without limit.",
      "The radii run from 1 (line 2) to 2 (line 1). Check those readings first.",
      advice,
    ])
  })
}

test "bad input exits with 2" with scenarios {
  with_tool(() => {
    expect run_command("x -t 1")
      == CommandResult { exit_code: 2, stderr: "roundness: \"x\": no such file or folder\n" }
    expect run_command("- -t 1", input: "0 5\n\n90 -5\n") == CommandResult {
      exit_code: 2,
      stderr: "roundness: line 3: the radius isn't a finite number above zero\n",
    }

    for arguments in ["oval", "oval -t 0", "oval -t -1", "oval -t nan", "-t 1"] {
      expect run_command(arguments).exit_code == 2
    }
  })
}

test "a reading after a comment's lone carriage return isn't lost without a word" with scenarios {
  reason =
    "there's a line break inside it, such as a lone carriage return. End lines with LF or CR LF"
  with_tool(() => {
    expect run_command("- -t 0.001", input: "0 1 # a\r45 2\n90 1\n180 1\n270 1\n")
      == CommandResult { exit_code: 2, stderr: "roundness: line 1: {reason}\n" }
  })
}

test "a report that's lost isn't passed off as certified" with scenarios {
  with_tool(() => {
    process = start_command("oval -t 1")
    process.close_output()
    expect process.wait_for_exit(1m) == 4
  })
}

// Returns the words of each row in the report's table of this circle's contacts.
fn contact_rows(printed: Str, circle: Str) -> List<List<Str>> {
  table =
    printed.split_text("\n\n").first_where(part => part.contains(" {circle} contact")) else never
  table.lines()[2..].map(row => row.words().list())
}

fn number(word: Str) -> F64 { word.to_float() else panic("{word} isn't a number") }

// The claims stop at the report's text. So this judges that text by the file's, as an inspector
// would.
test "the report is true of the file, line by line" (seed: u32) with scenarios {
  var rng = random.new(seed)
  (count, size) = (rng.between(5, 24), 10.0.powi(rng.between(-4, 14)))
  (offset_x, offset_y) = (rng.float() - 0.5, rng.float() - 0.5)
  tolerance = size * (0.001 + rng.float() * 0.02)
  var file = "angle radius\n", lines = List<(Int, F64, F64)>()
  var positions = List.filled_by(count, i => i)
  rng.shuffle(edit positions)
  for position in positions {
    file.add(rng.choice(["", "", "\n", "# 45 2\r\n"]) else never)
    direction = (F64(position) + rng.float() / 2.0) * 360.0 / F64(count)
    x = offset_x + (3.0 + rng.float() * 0.05) * direction.to_radians().cos()
    y = offset_y + (3.0 + rng.float() * 0.05) * direction.to_radians().sin()
    (angle, radius) = (y.atan2(x).to_degrees(), x.hypot(y) * size)
    file.add("{angle} {radius}\n")
    lines.push((file.count("\n"), angle, radius))
  }

  with_tool(() => {
    result = run_command("- -t {tolerance}", input: file)
    expect result.exit_code == 0 and result.stderr == ""

    top = result.stdout.lines()
    [x, y, outer, inner, gap] =
      top[..5].map(row => number(row.words().last() else never)) else never
    expect gap.is_near(outer - inner, size * 1e-14)
    expect top[6].starts_with("{count} points,")

    var distances = Map<Int, F64>(), bearings = Map<Int, F64>()
    for (line, angle, radius) in lines {
      (dx, dy) = (radius * angle.to_radians().cos() - x, radius * angle.to_radians().sin() - y)
      distances[line] = dx.hypot(dy)
      bearings[line] = dy.atan2(dx).to_degrees()
      expect inner < distances[line] < outer
    }

    for (circle, edge) in [("outer", outer), ("inner", inner)] {
      rows = contact_rows(result.stdout, circle)
      expect rows.map(row => (row[0].to_int() else never, number(row[1]), number(row[2])))
        == lines.filter(line => (distances[line.0] - edge).abs() <= tolerance)
      for row in rows {
        expect number(row[3]).is_near(distances[row[0].to_int() else never], size * 0.51e-11)
      }
    }

    // Four contacts that are in order make just one turn between them.
    cited = top[7].words().filter_map(word => word.to_int())
    expect cited.size == 4
    var degrees = 0.0
    for i, line in cited {
      expect (distances[line] - if i % 2 == 0 { outer } else { inner }).abs() <= tolerance
      arc = (bearings[cited[(i + 1) % 4]] - bearings[line]).floor_mod(360.0)
      expect arc > 0.0
      degrees += arc
    }

    expect degrees.is_near(360.0, 1e-9)
  })
}

test "a part that's measured at only three angles gets no zone" with scenarios {
  (input, count) = each(
    ("0 25\n120 25\n240 25\n360 25.001\n", 3),
    ("0.1 25\n120 25.01\n240 25.3\n-359.9 25.001\n480 25.01\n", 3),
    ("0 5\n180 5\n360 5\n540 5\n", 2),
    ("# nothing\n", 0),
  )
  with_tool(() => {
    expect run_command("- -t 0.0001", input: input) == too_few_angles(count)
  })
}

fn too_few_angles(count: Int) -> CommandResult {
  refused([
    "it takes at least 4 different angles to show any error of form, and the file has {count}.",
    "Measure at more angles, spread around the part.",
  ])
}

test "with four different angles, a repeat still counts as a point" with scenarios {
  expected = """
    center x       0.0000000000
    center y       0.0000000000
    outer radius  25.0020000001
    inner radius  24.9999999999
    gap            0.0020000002

    5 points, with a swing of 1.42 (at most 5 is accepted)
    certified by lines 1 (outer), 2 (inner), 3 (outer) and 4 (inner)

    2 outer contacts
    line  angle  radius       distance
       1      0  25.002  25.0020000000
       3    180  25.002  25.0020000000

    2 inner contacts
    line  angle  radius       distance
       2     90      25  25.0000000000
       4    270      25  25.0000000000

    """
  with_tool(() => {
    expect run_command("- -t 0.0001", input: "0 25.002\n90 25\n180 25.002\n270 25\n360 25.001\n")
      == CommandResult { stdout: expected }
  })
}

// Writes `units` times 10^-places in one of the ways that a person or a program might.
fn spelled(units: Integer, places: Int, edit rng: random.Rng) -> Text {
  sign = if units.negative { "-" } else { rng.choice(["", "+"]) else never }
  padding = rng.below(3)
  digits = units.abs().decimal().pad_start(places + rng.below(3), '0') + "0".repeat(padding)
  plain_point = digits.size - places - padding
  point = if rng.below(2) == 0 { plain_point } else { rng.between(0, digits.size) }
  fraction = if point < digits.size or rng.below(2) == 0 { ".{digits[point..]}" } else { "" }
  exponent = if point == plain_point {
    ""
  } else {
    "{rng.choice(["e", "E"]) else never}{plain_point - point}"
  }

  "{sign}{digits[..point]}{fraction}{exponent}"
}

// The angles are whole numbers of a unit that may be far finer than a float can hold. Some are
// mirror images, and some are just one unit apart.
test "angles are the same if and only if whole turns part them" (seed: u32) with scenarios {
  var rng = random.new(seed)
  places = rng.choice([0, 1, 3, 13, 17, 40, 400]) else never
  degree = Integer.from_int(10).pow(places)
  turn = degree.mul_int(360)
  angles = List.filled_by(rng.between(1, 5), _ => {
    whole = degree.mul_int(rng.choice([0, 1, 100, 120, 180]) else never)
    fraction = degree.div_rounded(Integer.from_int(rng.choice([1, 7, 10]) else never), :floor)
    whole.add(fraction else never).sub(degree).add_int(rng.below(2)).mul_int(rng.below(2) * 2 - 1)
  })

  var file = "", different = List<Integer>()
  for _ in 0..rng.between(1, 12) {
    angle = rng.choice(angles) else never
    turns = rng.choice([0, 0, 1, -1, rng.between(-27, 27)]) else never
    file.add("{spelled(angle.add(turn.mul_int(turns)), places, edit rng)} 25.00{rng.below(3)}\n")
    different.push_unique((angle.div_rem_floor(turn) else never).remainder)
  }

  with_tool(() => {
    result = run_command("- -t 0.0001", input: file)
    if different.size < 4 {
      expect result == too_few_angles(different.size)
    } else {
      expect not result.stdout.is_empty()
        or result.stderr.contains("cover too little")
        or result.stderr.contains("straight band")
    }
  })
}

test "a refusal that a mistyped radius may have caused points to it" with scenarios {
  advice = "Measure at more angles, spread around the part."
  slipped =
    "0 25.001\n45 25.002\n90 25003\n135 25.001\n180 24.999\n225 24.998\n270 24.999\n315 25\n"
  band = "angle,radius\n0,25000\n60,25\n120,25\n180,25000\n240,25\n300,25\n"
  with_tool(() => {
    expect run_command("- -t 0.0001", input: slipped) == refused([
      "seen from the best center, the points cover too little of the circle.",
      "The widest unmeasured stretch is 179.9 degrees.",
      "A measuring error could swing the center by 499.57 times its own size, and at most 5 is accepted.",
      "The radii run from 24.998 (line 6) to 25003 (line 3). Check those readings first.",
      advice,
    ])
    expect run_command("- -t 0.0001", input: band) == refused([
      "the points lie almost in a straight band, so a tiny error could move the center without limit.",
      "The radii run from 25 (line 3) to 25000 (line 2). Check those readings first.",
      advice,
    ])
  })
}

// Few radii are used, so that the smallest and the largest are often on several lines.
test "a refusal gives the range of the radii just if the angles passed" (seed: u32) with scenarios {
  var rng = random.new(seed)
  (count, arc) = (rng.between(3, 12), rng.choice([90, 360, 360, 360]) else never)
  wild = rng.choice(["25003", "2.5003e4", "2.5e30", "0.025"]) else never
  var file = "", lines = List<(F64, Int)>()
  for i in 0..count {
    radius = rng.choice(["25", "25.000", "25.002", "24.998", wild]) else never
    file.add(rng.choice(["", "", "\n", "# 45 2\n"]) else never)
    file.add("{i * arc / count} {radius}\n")
    lines.push((number(radius), file.count("\n")))
  }

  (smallest, smallest_line) = lines.sorted()[0]
  (largest, largest_line) = lines.sorted_by(line => (-line.0, line.1))[0]
  ending = [
    "The radii run from {smallest} (line {smallest_line}) to {largest} (line {largest_line}). Check those readings first.",
    "Measure at more angles, spread around the part.\n",
  ]
  with_tool(() => {
    result = run_command("- -t 0.0001", input: file)
    if result.exit_code == 3 and count >= 4 and arc == 360 {
      expect result.stdout == "" and result.stderr.ends_with(".\n{ending.join("\n")}")
    } else {
      expect not (result.stdout + result.stderr).contains("The radii")
    }
  })
}

test "a number that can't be held is a bad line, and the message gives the limit" with scenarios {
  (input, reason) = each(
    (
      "0 9.002\n3600000090.0000002 9\n180 9.2\n270 9\n",
      "an angle above 10,000 or below -10,000 can't have more than 15 significant digits",
    ),
    (
      "# too small to hold\n0 1e-320\n90 1.0001e-320\n180 1e-320\n270 1.0001e-320\n",
      "the radius is below 1e-300, which is the smallest that's accepted",
    ),
  )
  with_tool(() => {
    expect run_command("- -t 0.0001", input: input)
      == CommandResult { exit_code: 2, stderr: "roundness: line 2: {reason}\n" }
  })
}

test "a long angle that's small, or only padded with zeros, is still measured" with scenarios {
  input = "0 25.002\n9810.0000000000001 25\n36000180 25.002\n36000270.000000000000 25\n"
  expected = """
    center x       0.0000000000
    center y       0.0000000000
    outer radius  25.0020000001
    inner radius  24.9999999999
    gap            0.0020000002

    4 points, with a swing of 1.42 (at most 5 is accepted)
    certified by lines 1 (outer), 2 (inner), 3 (outer) and 4 (inner)

    2 outer contacts
    line     angle  radius       distance
       1         0  25.002  25.0020000000
       3  36000180  25.002  25.0020000000

    2 inner contacts
    line     angle  radius       distance
       2      9810      25  25.0000000000
       4  36000270      25  25.0000000000

    """
  with_tool(() => {
    expect run_command("- -t 0.0001", input: input) == CommandResult { stdout: expected }
  })
}

// Three directions can't be certified. The fourth angle is too close to the third to count.
test "a long angle of several turns isn't a second direction" with scenarios {
  (first, again) = each(
    ("4.0626636177286", "9724.0626636177286"),
    ("4.0626636177286", "-9715.9373363822714"),
    ("4.0626636177286", "-355.9373363822714"),
    ("1.0332692733385", "9721.0332692733385"),
  )
  radius = each("9.4", "9.99", "25")
  angles = [first, again, "120", "240", "240.00000000000000000001"]
  input = angles.map(angle => "{angle} {radius}\n").join("")
  with_tool(() => {
    result = run_command("- -t 0.0001", input: input)
    expect result.exit_code == 1 and result.stdout.contains("not certified")
  })
}

const slight_oval = "0 25.002\n90 25\n180 25.002\n270 25\n"

test "a limit ends the report with a verdict, and a part that's over exits with 5" with scenarios {
  (limit, verdict, exit_code) = each(
    ("0.0020", "within the limit of 0.002", u8(0)),
    ("0.0019999998", "within the limit of 0.0019999998", u8(0)),
    ("0.0019999997", "over the limit of 0.0019999997", u8(5)),
  )
  report = """
    center x       0.0000000000
    center y       0.0000000000
    outer radius  25.0020000001
    inner radius  24.9999999999
    gap            0.0020000002

    4 points, with a swing of 1.42 (at most 5 is accepted)
    certified by lines 1 (outer), 2 (inner), 3 (outer) and 4 (inner)

    2 outer contacts
    line  angle  radius       distance
       1      0  25.002  25.0020000000
       3    180  25.002  25.0020000000

    2 inner contacts
    line  angle  radius       distance
       2     90      25  25.0000000000
       4    270      25  25.0000000000

    """
  with_tool(() => {
    expect run_command("- -t 0.0001 --limit {limit}", input: slight_oval)
      == CommandResult { exit_code, stdout: "{report}\n{verdict}\n" }
  })
}

test "being over the limit outranks the certificate, and lost output outranks both" with scenarios {
  with_tool(() => {
    expect run_command("oval -t 1e-15 --limit 1").exit_code == 1
    expect run_command("oval -t 1e-15 --limit 0.9").exit_code == 5

    process = start_command("oval -t 1 --limit 0.9")
    process.close_output()
    expect process.wait_for_exit(1m) == 4
  })
}

test "a limit is a finite number above zero" with scenarios {
  limit = each("0", "-1", "nan", "inf", "1e999", "1mm", "")
  with_tool(() => {
    result = run_command("oval -t 1 --limit {limit}")
    expect result.exit_code == 2 and result.stdout == "" and result.stderr.contains("--limit")
  })
}
