// The zone, the contacts and the certificate, with no option but the tolerance.
import random
import server/scenarios { CommandResult, run_command }
import ./helpers/judge { Terms, expect_true_report }
import ./helpers/parts { untidy_part }
import ./helpers/printed { read_report }
import ./helpers/tool { oval, with_tool }

test "prints the zone, the certificate and the contacts" with scenarios {
  expected = """
    center x      3.00000000000
    center y      0.00000000000
    outer radius  5.00000000001
    inner radius  3.99999999999
    gap           1.00000000002

    5 points, with a swing of 1.42 (at most 5 is accepted)
    certified by lines 3 (outer), 4 (inner), 5 (outer) and 6 (inner)

    2 outer contacts
    line  angle  radius       distance
       3      0       8  5.00000000000
       5    180       2  5.00000000000

    2 inner contacts
    line               angle  radius       distance
       4   53.13010235415598       5  4.00000000000
       6  -53.13010235415598       5  4.00000000000

    """
  with_tool(() => {
    expect run_command("oval --tolerance 0.001") == CommandResult { stdout: expected }
    expect run_command("- -t 0.001", input: oval) == CommandResult { stdout: expected }
  })
}

test "a wider tolerance adds contacts, and leaves the zone alone" with scenarios {
  with_tool(() => {
    (tight, loose) = (run_command("oval -t 0.49").stdout, run_command("oval -t 0.51").stdout)
    expect tight.contains("2 outer contacts") and tight.contains("2 inner contacts")
    expect loose.contains("3 outer contacts") and loose.contains("3 inner contacts")
    expect tight.lines()[..5] == loose.lines()[..5]
  })
}

test "with four different angles, a repeat still counts as a point" with scenarios {
  expected = """
    center x       0.0000000000
    center y       0.0000000000
    outer radius  25.0020000001
    inner radius  24.9999999999
    gap            0.0020000002

    5 points, with a swing of 1.42 (at most 5 is accepted)
    certified by lines 1 (outer), 2 (inner), 3 (outer) and 4 (inner)

    2 outer contacts
    line  angle  radius       distance
       1      0  25.002  25.0020000000
       3    180  25.002  25.0020000000

    2 inner contacts
    line  angle  radius       distance
       2     90      25  25.0000000000
       4    270      25  25.0000000000

    """
  with_tool(() => {
    expect run_command("- -t 0.0001", input: "0 25.002\n90 25\n180 25.002\n270 25\n360 25.001\n")
      == CommandResult { stdout: expected }
  })
}

test "the report is true of the file, line by line" (seed: u32) with scenarios {
  var rng = random.new(seed)
  unit = rng.between(-4, 14)
  size = 10.0.powi(unit)
  part = untidy_part(size, edit rng)
  tolerance = size * (0.001 + rng.float() * 0.02)
  terms = Terms { tolerance, places: 11 - unit, blur: size * 1e-13, may_tie: false }
  with_tool(() => {
    result = run_command("- -t {tolerance}", input: part.file)
    report = read_report(result.stdout)
    expect result.exit_code == 0 and result.stderr == "" and report.certificate is not none
    expect_true_report(report, part.spots(), terms)
  })
}

test "a result without four alternating contacts is printed, but not certified" with scenarios {
  verdict =
    "\nnot certified: no four contacts in different directions alternate between the circles\n"
  with_tool(() => {
    three = run_command("- -t 0.1", input: "0 5\n120 5\n240 5\n360.0000000000001 5\n")
    expect three.exit_code == 1 and three.stdout.contains("{verdict}\n4 outer contacts")

    fine = run_command("oval -t 1e-15")
    expect fine.exit_code == 1
    expect fine.stdout.contains("{verdict}A tolerance below 0.00000000003 is too fine")
  })
}

// Three directions can't be certified. The fourth angle is too close to the third to count.
test "a long angle of several turns isn't a second direction" with scenarios {
  (first, again) = each(
    ("4.0626636177286", "9724.0626636177286"),
    ("4.0626636177286", "-9715.9373363822714"),
    ("4.0626636177286", "-355.9373363822714"),
    ("1.0332692733385", "9721.0332692733385"),
  )
  radius = each("9.4", "9.99", "25")
  angles = [first, again, "120", "240", "240.00000000000000000001"]
  input = angles.map(angle => "{angle} {radius}\n").join("")
  with_tool(() => {
    result = run_command("- -t 0.0001", input: input)
    expect result.exit_code == 1 and result.stdout.contains("not certified")
  })
}

// Centers tie here, since the readings at 0° and 360° make up the gap. The origin is one of them,
// and has no certificate.
test "a reading that creeps up by one count is certified, in either order" with scenarios {
  tolerance = each("0.00001", "0.0001")
  lines = List.filled_by(19, i => "{20 * i} {if i < 2 { "300" } else { "300.0001" }}\n")
  with_tool(() => {
    for file in [lines.join(""), lines.reversed().join("")] {
      result = run_command("- -t {tolerance}", input: file)
      expect result.exit_code == 0 and read_report(result.stdout).zone.gap == 0.000100002
    }
  })
}
