// Reports that --decimals shortens, and the certificates that it can cost.
import random
import server/scenarios { CommandResult, run_command }
import ./helpers/judge { Terms, expect_held, expect_true_report }
import ./helpers/parts { Part, rough_readings }
import ./helpers/printed { read_both_reports }
import ./helpers/tool { slight_oval, unpacked, with_tool }

const gauged = """
  0 12.4745; 30 12.4882; 60 12.5071; 90 12.5283; 120 12.5434; 150 12.5374
  180 12.5261; 210 12.5095; 240 12.4945; 270 12.4751; 300 12.4579; 330 12.4595
  """

const lost_certificate = "This zone is certified without --decimals."

test "the decimal places are a whole number from 0 to 12" with scenarios {
  places = each("13", "-1", "2.5", "four", "99999999999999999999", "")
  with_tool(() => {
    result = run_command("- -t 0.0003 --decimals {places}", input: unpacked(gauged))
    expect result.exit_code == 2 and result.stdout == "" and result.stderr.contains("--decimals")
  })
}

test "--decimals shortens the results, and not what's copied from the file" with scenarios {
  expected = """
    center x      -0.0292
    center y       0.0282
    outer radius  12.5044
    inner radius  12.4969
    gap            0.0075

    12 points, with a swing of 1.04 (at most 5 is accepted)
    certified by lines 5 (outer), 7 (inner), 9 (outer) and 11 (inner)

    2 outer contacts
    line  angle   radius  distance
       5    120  12.5434   12.5044
       9    240  12.4945   12.5044

    2 inner contacts
    line  angle   radius  distance
       7    180  12.5261   12.4969
      11    300  12.4579   12.4969

    """
  with_tool(() => {
    expect run_command("- -t 0.0003 --decimals 4", input: unpacked(gauged))
      == CommandResult { stdout: expected }
  })
}

test "zeros at the end are kept, and zero has no minus sign" with scenarios {
  part = """
    0 20.00474; 45 20.00879; 90 20.00721; 135 20.00878
    180 20.00484; 225 19.99147; 270 19.98321; 315 19.99124
    """
  expected = """
    center x       0.000
    center y       0.012
    outer radius  20.005
    inner radius  19.995
    gap            0.010

    8 points, with a swing of 1.09 (at most 5 is accepted)
    certified by lines 5 (outer), 7 (inner), 1 (outer) and 3 (inner)

    2 outer contacts
    line  angle    radius  distance
       1      0  20.00474    20.005
       5    180  20.00484    20.005

    2 inner contacts
    line  angle    radius  distance
       3     90  20.00721    19.995
       7    270  19.98321    19.995

    """
  with_tool(() => {
    expect run_command("- --decimals 3 -t 0.003", input: unpacked(part))
      == CommandResult { stdout: expected }
  })
}

test "with no decimal places, there's no decimal point" with scenarios {
  part = """
    0 12529.2; 40 12537.1; 80 12507.8; 120 12467.3; 160 12422.7
    200 12443.6; 240 12482.8; 280 12551.2; 320 12559.1
    """
  expected = """
    center x         51
    center y        -22
    outer radius  12521
    inner radius  12478
    gap              43

    9 points, with a swing of 1.04 (at most 5 is accepted)
    certified by lines 3 (outer), 5 (inner), 8 (outer) and 1 (inner)

    2 outer contacts
    line  angle   radius  distance
       3     80  12507.8     12521
       8    280  12551.2     12521

    2 inner contacts
    line  angle   radius  distance
       1      0  12529.2     12478
       5    160  12422.7     12478

    """
  with_tool(() => {
    expect run_command("- -t 3 --decimals 0", input: unpacked(part))
      == CommandResult { stdout: expected }
  })
}

test "a report that has few enough places is left as it is" with scenarios {
  places = each(10, 11, 12)
  expected = """
    center x      -0.0292035488
    center y       0.0281994986
    outer radius  12.5043817515
    inner radius  12.4969282675
    gap            0.0074534840

    12 points, with a swing of 1.04 (at most 5 is accepted)
    certified by lines 5 (outer), 7 (inner), 9 (outer) and 11 (inner)

    2 outer contacts
    line  angle   radius       distance
       5    120  12.5434  12.5043817515
       9    240  12.4945  12.5043817515

    2 inner contacts
    line  angle   radius       distance
       7    180  12.5261  12.4969282675
      11    300  12.4579  12.4969282676

    """
  with_tool(() => {
    expect run_command("- -t 0.0003 --decimals {places}", input: unpacked(gauged))
      == CommandResult { stdout: expected }
  })
}

test "with a filter, both reports are shortened" with scenarios {
  part = """
    0 25.04878; 12 25.03330; 24 25.00741; 36 24.98529; 48 24.99687; 60 24.97514
    72 24.95294; 84 24.97935; 96 24.97452; 108 24.99558; 120 25.00346; 132 25.01216
    144 25.02359; 156 25.03779; 168 25.04301; 180 25.04458; 192 25.02977; 204 25.00471
    216 24.98354; 228 24.99614; 240 24.97547; 252 24.95431; 264 24.98170; 276 24.97775
    288 24.99954; 300 25.00799; 312 25.01705; 324 25.02864; 336 25.04277; 348 25.04770
    """
  expected = """
    center x       0.0021
    center y      -0.0014
    outer radius  25.0467
    inner radius  24.9536
    gap            0.0931

    30 points, with a swing of 1.01 (at most 5 is accepted)
    certified by lines 1 (outer), 7 (inner), 16 (outer) and 22 (inner)

    2 outer contacts
    line  angle    radius  distance
       1      0  25.04878   25.0467
      16    180  25.04458   25.0467

    2 inner contacts
    line  angle    radius  distance
       7     72  24.95294   24.9536
      22    252  24.95431   24.9536

    filtered at 5 undulations per revolution

    center x       0.0021
    center y      -0.0014
    outer radius  25.0413
    inner radius  24.9708
    gap            0.0705

    30 points, with a swing of 1.01 (at most 5 is accepted)
    certified by lines 15 (outer), 22 (inner), 30 (outer) and 7 (inner)

    2 outer contacts
    line  angle    radius  distance
      15    168  25.04301   25.0413
      30    348   25.0477   25.0413

    2 inner contacts
    line  angle    radius  distance
       7     72  24.95294   24.9708
      22    252  24.95431   24.9708

    """
  with_tool(() => {
    expect run_command("- -t 0.0003 --filter 5 --decimals 4", input: unpacked(part))
      == CommandResult { stdout: expected }
  })
}

// The part may be of any size, from one that the last place dwarfs to one that loses a single
// place.
test "shortened reports are true of the points, and keep the verdict" (seed: u32) with scenarios {
  var rng = random.new(seed)
  (cutoff, places) = (rng.between(5, 9), rng.between(0, 12))
  unit = rng.choice([rng.between(-2, 9), rng.between(0, 4), rng.between(-9, 0)]) else never
  (size, step) = (10.0.powi(unit - places), 10.0.powi(-places))
  part = Part(rough_readings(cutoff, edit rng).map(((angle, radius)) => (angle, radius * size)))
  tolerance = step * (rng.choice([0.3, 1.1, 3.1, 50.0]) else never)
  limit = size * (rng.choice([1e-4, 0.001, 0.01]) else never)
  terms = Terms { tolerance, places, blur: size * 1e-12 + step * 1e-15, may_tie: true }
  command = "- -t {tolerance} --filter {cutoff} --limit {limit}"
  with_tool(() => {
    full = run_command(command, input: part.file)
    short = run_command("{command} --decimals {places}", input: part.file)
    expect (short.exit_code == 5) == (full.exit_code == 5)
    expect short.stdout.lines().last() == full.stdout.lines().last()

    before = read_both_reports(full.stdout, cutoff)
    after = read_both_reports(short.stdout, cutoff)
    expect short.exit_code == 5 or short.exit_code == u8(after[1].certificate is none)

    filtered = part.filtered_by_hand(before[0].zone, cutoff)
    expect_held(after[0].zone, filtered)
    for i, spots in [part.spots(), filtered] {
      expect_true_report(after[i], spots, terms)
      (long, zone) = (before[i].zone, after[i].zone)
      expect zone.x.is_near(long.x, step * 0.501) and zone.y.is_near(long.y, step * 0.501)
      expect zone.gap < long.gap + 3.5 * step
      expect after[i].spread == before[i].spread
    }
  })
}

test "a refusal is the same with fewer decimal places" with scenarios {
  input = each(
    "0 25.12345\n120 25\n240 25\n",
    "-60 1.9\n-20 1.06\n20 1.06\n60 1.9\n",
    "-60 2\n0 1\n45 1.4142135623730951\n60 2\n",
    "-54 24.7\n-44 25.5\n-5 24.9\n5 24.6\n44 25.0\n54 25.3\n",
    slight_oval,
  )
  with_tool(() => {
    plain = run_command("- -t 0.001 --filter 5", input: input)
    expect plain.exit_code == 3
    expect run_command("- -t 0.001 --filter 5 --decimals 0", input: input) == plain
  })
}

test "a limit is judged on the gap with all of its digits" with scenarios {
  (limit, verdict, exit_code) = each(("0.003", "over", u8(5)), ("0.00328", "within", u8(0)))
  part = """
    0 25.01398; 45 25.00225; 90 24.98972; 135 24.98477
    180 24.98938; 225 24.99737; 270 25.00711; 315 25.01491
    """
  report = """
    center x       0.0123
    center y      -0.0087
    outer radius  25.0017
    inner radius  24.9984
    gap            0.0033

    8 points, with a swing of 1.09 (at most 5 is accepted)
    certified by lines 1 (outer), 3 (inner), 5 (outer) and 7 (inner)

    2 outer contacts
    line  angle    radius  distance
       1      0  25.01398   25.0017
       5    180  24.98938   25.0017

    2 inner contacts
    line  angle    radius  distance
       3     90  24.98972   24.9984
       7    270  25.00711   24.9984

    """
  with_tool(() => {
    expect run_command("- -t 0.0003 --decimals 4 --limit {limit}", input: unpacked(part))
      == CommandResult { exit_code, stdout: "{report}\n{verdict} the limit of {limit}\n" }
  })
}

test "a shortened report keeps its warning, and may pass with a gap that looks too wide"
    with scenarios {
  part = "0 25.002\n110 25\n180 25.002\n270 25\n"
  expected = """
    center x       0.0000
    center y       0.0000
    outer radius  25.0021
    inner radius  24.9999
    gap            0.0022

    4 points, with a swing of 1.44 (at most 5 is accepted)
    warning: a stretch of 110.0 degrees wasn't measured, so the whole part may be less round
    certified by lines 1 (outer), 2 (inner), 3 (outer) and 4 (inner)

    2 outer contacts
    line  angle  radius  distance
       1      0  25.002   25.0020
       3    180  25.002   25.0020

    2 inner contacts
    line  angle  radius  distance
       2    110      25   25.0000
       4    270      25   25.0000

    within the limit of 0.002

    """
  with_tool(() => {
    expect run_command("- -t 0.0003 --decimals 4 --limit 0.002", input: part)
      == CommandResult { stdout: expected }
  })
}

test "a tolerance can be too fine for the shortened digits" with scenarios {
  with_tool(() => {
    result = run_command("- -t 0.00005 --decimals 4", input: slight_oval)
    expect result.exit_code == 1
    expect result.stdout.contains(
      "\nA tolerance below 0.0003 is too fine for the printed digits.\n"
    )
  })
}

test "a certificate that --decimals loses to a repeated angle is pointed out" with scenarios {
  part = """
    0 150.0030; 45 150.0029; 90 150.0021; 135 150.0033; 180 150.0018
    225 150.0021; 270 150.0033; 315 150.0034; 360 149.9990
    """
  expected = """
    center x       -0.0014
    center y        0.0000
    outer radius  150.0045
    inner radius  150.0003
    gap             0.0042

    9 points, with a swing of 1.09 (at most 5 is accepted)
    not certified: no four contacts in different directions alternate between the circles
    This zone is certified without --decimals.

    2 outer contacts
    line  angle    radius  distance
       1      0   150.003  150.0044
       8    315  150.0034  150.0044

    2 inner contacts
    line  angle    radius  distance
       5    180  150.0018  150.0004
       9    360   149.999  150.0004

    """
  with_tool(() => {
    expect run_command("- -t 0.0003", input: unpacked(part)).exit_code == 0
    expect run_command("- -t 0.0003 --decimals 4", input: unpacked(part))
      == CommandResult { exit_code: 1, stdout: expected }
  })
}

test "a lost certificate is pointed out after a tolerance that's too fine" with scenarios {
  expected = """
    center x      -0.0292
    center y       0.0282
    outer radius  12.5044
    inner radius  12.4969
    gap            0.0075

    12 points, with a swing of 1.04 (at most 5 is accepted)
    not certified: no four contacts in different directions alternate between the circles
    A tolerance below 0.0003 is too fine for the printed digits.
    This zone is certified without --decimals.

    0 outer contacts

    0 inner contacts

    """
  with_tool(() => {
    expect run_command("- -t 0.00001 --decimals 4", input: unpacked(gauged))
      == CommandResult { exit_code: 1, stdout: expected }
  })
}

// A zone may be certified in full, once it's shortened, both ways or neither.
test "each report says just when --decimals cost its certificate" (seed: u32) with scenarios {
  var rng = random.new(seed)
  file = Part(rough_readings(5, edit rng)).file
  places = rng.between(0, 12)
  tolerance = 10.0.powi(-places) * (rng.choice([1e-9, 0.3, 0.7, 1.1, 3.1]) else never)
  command = "- -t {tolerance} --filter 5"
  with_tool(() => {
    full = run_command(command, input: file).stdout
    short = run_command("{command} --decimals {places}", input: file).stdout
    (before, after) = (read_both_reports(full, 5), read_both_reports(short, 5))
    expect not full.contains("--decimals")
    for i in 0..2 {
      is_lost = before[i].certificate is not none and after[i].certificate is none
      expect after[i].remarks.count(remark => remark == lost_certificate) == Int(is_lost)
    }
  })
}
