// These tests run the real main on a simulated machine.
import random
import server/scenarios { CommandResult, run_command, start_command }
import ./end_to_end/helpers/judge { Terms, expect_held, expect_true_report }
import ./end_to_end/helpers/parts { Part, rough_readings }
import ./end_to_end/helpers/printed { read_both_reports }
import ./end_to_end/helpers/tool { refused, slight_oval, unpacked, with_tool }

test "bad input exits with 2" with scenarios {
  with_tool(() => {
    expect run_command("x -t 1")
      == CommandResult { exit_code: 2, stderr: "roundness: \"x\": no such file or folder\n" }
    expect run_command("- -t 1", input: "0 5\n\n90 -5\n") == CommandResult {
      exit_code: 2,
      stderr: "roundness: line 3: the radius isn't a finite number above zero\n",
    }

    for arguments in ["oval", "oval -t 0", "oval -t -1", "oval -t nan", "-t 1"] {
      expect run_command(arguments).exit_code == 2
    }
  })
}

test "a report that's lost isn't passed off as certified" with scenarios {
  with_tool(() => {
    process = start_command("oval -t 1")
    process.close_output()
    expect process.wait_for_exit(1m) == 4
  })
}

test "a limit ends the report with a verdict, and a part that's over exits with 5" with scenarios {
  (limit, verdict, exit_code) = each(
    ("0.0020", "within the limit of 0.002", u8(0)),
    ("0.0019999998", "within the limit of 0.0019999998", u8(0)),
    ("0.0019999997", "over the limit of 0.0019999997", u8(5)),
  )
  report = """
    center x       0.0000000000
    center y       0.0000000000
    outer radius  25.0020000001
    inner radius  24.9999999999
    gap            0.0020000002

    4 points, with a swing of 1.42 (at most 5 is accepted)
    certified by lines 1 (outer), 2 (inner), 3 (outer) and 4 (inner)

    2 outer contacts
    line  angle  radius       distance
       1      0  25.002  25.0020000000
       3    180  25.002  25.0020000000

    2 inner contacts
    line  angle  radius       distance
       2     90      25  25.0000000000
       4    270      25  25.0000000000

    """
  with_tool(() => {
    expect run_command("- -t 0.0001 --limit {limit}", input: slight_oval)
      == CommandResult { exit_code, stdout: "{report}\n{verdict}\n" }
  })
}

test "being over the limit outranks the certificate, and lost output outranks both" with scenarios {
  with_tool(() => {
    expect run_command("oval -t 1e-15 --limit 1").exit_code == 1
    expect run_command("oval -t 1e-15 --limit 0.9").exit_code == 5

    process = start_command("oval -t 1 --limit 0.9")
    process.close_output()
    expect process.wait_for_exit(1m) == 4
  })
}

test "a limit is a finite number above zero" with scenarios {
  limit = each("0", "-1", "nan", "inf", "1e999", "1mm", "")
  with_tool(() => {
    result = run_command("oval -t 1 --limit {limit}")
    expect result.exit_code == 2 and result.stdout == "" and result.stderr.contains("--limit")
  })
}

const specked = """
  0 25.0387; 10 25.0391; 20 25.0387; 30 25.0373; 40 25.0348; 50 25.0312
  60 25.0327; 70 25.0216; 80 25.0160; 90 25.0092; 100 25.0029; 110 24.9963
  120 24.9894; 130 24.9825; 140 24.9769; 150 24.9715; 160 24.9670; 170 24.9631
  180 24.9607; 190 24.9594; 200 24.9592; 210 24.9610; 220 24.9634; 230 24.9674
  240 24.9721; 250 24.9778; 260 24.9842; 270 24.9911; 280 24.9978; 290 25.0053
  300 25.0124; 310 25.0190; 320 25.0245; 330 25.0300; 340 25.0339; 350 25.0364
  """

test "a filter adds a second report, and the limit judges that one" with scenarios {
  expected = """
    center x       0.0386427810
    center y       0.0117111606
    outer radius  25.0032516913
    inner radius  24.9973993761
    gap            0.0058523152

    36 points, with a swing of 1.01 (at most 5 is accepted)
    certified by lines 7 (outer), 8 (inner), 31 (outer) and 6 (inner)

    2 outer contacts
    line  angle   radius       distance
       7     60  25.0327  25.0032516912
      31    300  25.0124  25.0032516912

    2 inner contacts
    line  angle   radius       distance
       6     50  25.0312  24.9973993762
       8     70  25.0216  24.9973993762

    filtered at 6 undulations per revolution

    center x       0.0386867333
    center y       0.0096354115
    outer radius  25.0013112516
    inner radius  24.9991114704
    gap            0.0021997812

    36 points, with a swing of 1.01 (at most 5 is accepted)
    certified by lines 7 (outer), 21 (inner), 32 (outer) and 4 (inner)

    2 outer contacts
    line  angle   radius       distance
       7     60  25.0327  25.0013112515
      32    310   25.019  25.0013112515

    2 inner contacts
    line  angle   radius       distance
       4     30  25.0373  24.9991114705
      21    200  24.9592  24.9991114705

    within the limit of 0.003

    """
  with_tool(() => {
    expect run_command("- -t 0.000001 --filter 6 --limit 0.003", input: unpacked(specked))
      == CommandResult { stdout: expected }
  })
}

test "a part with a keyway is filtered from its own center" with scenarios {
  shaft = """
    angle,radius; 0,12.3646; 10,12.6275; 20,12.8874; 30,13.1380; 40,13.3706
    50,13.5766; 60,13.7481; 70,13.8799; 80,13.9649; 90,14.0001; 100,13.9847
    150,13.2234; 160,12.9772; 170,12.7181; 180,12.4540; 190,12.1965; 200,11.9496
    210,11.7216; 220,11.5181; 230,11.3433; 240,11.2019; 250,11.0957; 260,11.0270
    270,10.9998; 280,11.0121; 290,11.0645; 300,11.1565; 310,11.2864; 320,11.4507
    330,11.6460; 340,11.8675; 350,12.1093; 360,12.3648
    """
  expected = """
    center x      -0.0463534994
    center y       1.4992177001
    outer radius  12.5020530407
    inner radius  12.4978936383
    gap            0.0041594024

    33 points, with a swing of 1.07 (at most 5 is accepted)
    certified by lines 12 (outer), 16 (inner), 22 (outer) and 8 (inner)

    2 outer contacts
    line  angle   radius       distance
      12    100  13.9847  12.5020530406
      22    240  11.2019  12.5020530406

    2 inner contacts
    line  angle   radius       distance
       8     60  13.7481  12.4978936384
      16    180   12.454  12.4978936384

    filtered at 5 undulations per revolution

    center x      -0.0465301859
    center y       1.4990653255
    outer radius  12.5014897650
    inner radius  12.4984568030
    gap            0.0030329620

    33 points, with a swing of 1.07 (at most 5 is accepted)
    certified by lines 12 (outer), 27 (inner), 33 (outer) and 7 (inner)

    2 outer contacts
    line  angle   radius       distance
      12    100  13.9847  12.5014897650
      33    350  12.1093  12.5014897649

    2 inner contacts
    line  angle   radius       distance
       7     50  13.5766  12.4984568031
      27    290  11.0645  12.4984568031

    """
  with_tool(() => {
    scenarios.write_file("shaft.csv", unpacked(shaft))
    expect run_command("shaft.csv -t 0.000001 --filter 5") == CommandResult { stdout: expected }
  })
}

test "an arc can be filtered, with its angles just as far apart as they may be" with scenarios {
  arc = """
    -60.1 40.0132; -57.7 40.0126; -55.3 40.0121; -52.9 40.0112; -50.5 40.0096; -48.1 40.0092
    -45.7 40.0088; -43.3 40.0080; -40.9 40.0075; -38.5 40.0074; -36.1 40.0057; -33.7 40.0055
    -31.3 40.0051; -28.9 40.0044; -26.5 40.0040; -24.1 40.0039; -21.7 40.0037; -19.3 40.0023
    -16.9 40.0025; -14.5 40.0020; -12.1 40.0010; -9.7 40.0007; -7.3 39.9997; -4.9 39.9988
    -2.5 39.9979; -0.1 39.9976; 2.3 39.9962; 4.7 39.9957; 7.1 39.9949; 9.5 39.9936
    11.9 39.9931; 14.3 39.9921; 16.7 39.9907; 19.1 39.9895; 21.5 39.9877; 23.9 39.9867
    26.3 39.9862; 28.7 39.9856; 31.1 39.9851; 33.5 39.9840; 35.9 39.9832; 38.3 39.9812
    40.7 39.9823; 43.1 39.9807; 45.5 39.9806; 47.9 39.9809; 50.3 39.9805; 52.7 39.9800
    55.1 39.9797; 57.5 39.9806; 59.9 39.9800; 62.3 39.9797; 64.7 39.9809; 67.1 39.9808
    69.5 39.9805; 71.9 39.9809; 74.3 39.9809; 76.7 39.9815; 79.1 39.9822; 81.5 39.9816
    83.9 39.9822; 86.3 39.9826; 88.7 39.9825; 91.1 39.9825; 93.5 39.9830; 95.9 39.9822
    98.3 39.9828; 100.7 39.9831; 103.1 39.9835; 105.5 39.9829; 107.9 39.9832; 110.3 39.9831
    112.7 39.9827; 115.1 39.9837; 117.5 39.9838; 119.9 39.9840
    """
  expected = """
    center x      -0.0051813221
    center y      -0.0198584292
    outer radius  40.0027515884
    inner radius  39.9975759309
    gap            0.0051756575

    76 points, with a swing of 2.01 (at most 5 is accepted)
    warning: a stretch of 180.0 degrees wasn't measured, so the whole part may be less round
    certified by lines 62 (outer), 5 (inner), 26 (outer) and 42 (inner)

    2 outer contacts
    line  angle   radius       distance
      26   -0.1  39.9976  40.0027515883
      62   86.3  39.9826  40.0027515884

    2 inner contacts
    line  angle   radius       distance
       5  -50.5  40.0096  39.9975759310
      42   38.3  39.9812  39.9975759310

    filtered at 25 undulations per revolution

    center x      -0.0049308576
    center y      -0.0195207261
    outer radius  40.0021753179
    inner radius  39.9980509303
    gap            0.0041243876

    76 points, with a swing of 2.01 (at most 5 is accepted)
    warning: a stretch of 180.0 degrees wasn't measured, so the whole part may be less round
    certified by lines 62 (outer), 6 (inner), 26 (outer) and 43 (inner)

    2 outer contacts
    line  angle   radius       distance
      26   -0.1  39.9976  40.0021753178
      62   86.3  39.9826  40.0021753178

    2 inner contacts
    line  angle   radius       distance
       6  -48.1  40.0092  39.9980509304
      43   40.7  39.9823  39.9980509304

    over the limit of 0.003

    """
  with_tool(() => {
    expect run_command("- -t 0.000001 --limit 0.003 --filter 25", input: unpacked(arc))
      == CommandResult { exit_code: 5, stdout: expected }
  })
}

fn too_sparse(cutoff: Int, spacing: Str, line: Int) -> CommandResult {
  refused([
    "the readings are too sparse for --filter {cutoff}.",
    "Each needs a different angle within {spacing} degrees of its own, and line {line} has none.",
    "Measure at more angles, or filter at a lower N.",
  ])
}

test "sparse readings aren't filtered" with scenarios {
  sparse = """
    0 25.0387; 10 25.0391; 20 25.0387; 30 25.0373; 40 25.0348; 50 25.0312
    60 25.0327; 70 25.0216; 80 25.0160; 90 25.0092; 170 24.9631; 180 24.9607
    130 25.01; 190 24.9594; 200 24.9592; 210 24.9610; 220 24.9634; 230 24.9674
    240 24.9721; 250 24.9778; 260 24.9842; 270 24.9911; 280 24.9978; 290 25.0053
    300 25.0124; 310 25.0190; 320 25.0245; 330 25.0300; 340 25.0339; 350 25.0364
    490 25.01
    """
  with_tool(() => {
    expect run_command("- -t 0.000001 --filter 6", input: unpacked(sparse))
      == too_sparse(6, "10", 13)
    expect run_command("- -t 1 --filter 7", input: unpacked(specked))
      == too_sparse(7, "8.571428", 1)
    expect run_command("oval -t 1 --filter 5000 --limit 9") == too_sparse(5000, "0.012", 3)
  })
}

test "a file's other refusals come before that one" with scenarios {
  input = each(
    "0 25\n120 25\n240 25\n360 25.001\n",
    "0 5\n30 5\n45 5\n90 5\n",
    "-60 1.9\n-20 1.06\n20 1.06\n60 1.9\n",
    "-60 2\n0 1\n45 1.4142135623730951\n60 2\n",
  )
  with_tool(() => {
    plain = run_command("- -t 0.0001", input: input)
    expect plain.exit_code == 3
    expect run_command("- -t 0.0001 --filter 50 --limit 0.003", input: input) == plain
  })
}

test "a refusal of the filtered points says so, and prints neither zone" with scenarios {
  input = "-54 24.7\n-44 25.5\n-5 24.9\n5 24.6\n44 25.0\n54 25.3\n"
  with_tool(() => {
    expect run_command("- -t 0.001", input: input).exit_code == 0
    expect run_command("- -t 0.001 --filter 5", input: input) == refused([
      "after the points were filtered at 5 undulations per revolution:",
      "seen from the best center, the points cover too little of the circle.",
      "The widest unmeasured stretch is 254.9 degrees.",
      "A measuring error could swing the center by 5.15 times its own size, and at most 5 is accepted.",
      "The radii run from 24.6 (line 4) to 25.5 (line 2). Check those readings first.",
      "Measure at more angles, spread around the part.",
    ])
  })
}

test "a filter is a whole number from 5 to 5000" with scenarios {
  cutoff = each("4", "5001", "-6", "6.5", "six", "")
  with_tool(() => {
    result = run_command("- -t 0.000001 --filter {cutoff}", input: unpacked(specked))
    expect result.exit_code == 2 and result.stdout == "" and result.stderr.contains("--filter")
  })
}

test "the second report is true of the filtered points, and decides the exit code" (seed: u32)
    with scenarios {
  var rng = random.new(seed)
  cutoff = rng.between(5, 14)
  part = Part(rough_readings(cutoff, edit rng))

  // The finest tolerance often certifies just one of the zones.
  tolerance = rng.choice([1.2e-10, 1e-6, 1.0]) else never
  limit = rng.choice([1e-4, 0.001, 0.01]) else never
  with_tool(() => {
    result = run_command("- -t {tolerance} --filter {cutoff} --limit {limit}", input: part.file)
    [first, second] = read_both_reports(result.stdout, cutoff)
    expect first.text == run_command("- -t {tolerance}", input: part.file).stdout
    expect second.zone.gap < first.zone.gap + 4.5e-10

    filtered = part.filtered_by_hand(first.zone, cutoff)
    expect_held(first.zone, filtered)
    expect_true_report(second, filtered, Terms {
      tolerance,
      places: 10,
      blur: 1e-12,
      may_tie: true,
    })

    is_over = second.zone.gap > limit + 4.5e-10
    expect result.exit_code == if is_over { 5 } else { u8(second.certificate is none) }
  })
}

const gauged = """
  0 12.4745; 30 12.4882; 60 12.5071; 90 12.5283; 120 12.5434; 150 12.5374
  180 12.5261; 210 12.5095; 240 12.4945; 270 12.4751; 300 12.4579; 330 12.4595
  """

test "--decimals shortens the results, and not what's copied from the file" with scenarios {
  expected = """
    center x      -0.0292
    center y       0.0282
    outer radius  12.5044
    inner radius  12.4969
    gap            0.0075

    12 points, with a swing of 1.04 (at most 5 is accepted)
    certified by lines 5 (outer), 7 (inner), 9 (outer) and 11 (inner)

    2 outer contacts
    line  angle   radius  distance
       5    120  12.5434   12.5044
       9    240  12.4945   12.5044

    2 inner contacts
    line  angle   radius  distance
       7    180  12.5261   12.4969
      11    300  12.4579   12.4969

    """
  with_tool(() => {
    expect run_command("- -t 0.0003 --decimals 4", input: unpacked(gauged))
      == CommandResult { stdout: expected }
  })
}

test "zeros at the end are kept, and zero has no minus sign" with scenarios {
  part = """
    0 20.00474; 45 20.00879; 90 20.00721; 135 20.00878
    180 20.00484; 225 19.99147; 270 19.98321; 315 19.99124
    """
  expected = """
    center x       0.000
    center y       0.012
    outer radius  20.005
    inner radius  19.995
    gap            0.010

    8 points, with a swing of 1.09 (at most 5 is accepted)
    certified by lines 5 (outer), 7 (inner), 1 (outer) and 3 (inner)

    2 outer contacts
    line  angle    radius  distance
       1      0  20.00474    20.005
       5    180  20.00484    20.005

    2 inner contacts
    line  angle    radius  distance
       3     90  20.00721    19.995
       7    270  19.98321    19.995

    """
  with_tool(() => {
    expect run_command("- --decimals 3 -t 0.003", input: unpacked(part))
      == CommandResult { stdout: expected }
  })
}

test "with no decimal places, there's no decimal point" with scenarios {
  part = """
    0 12529.2; 40 12537.1; 80 12507.8; 120 12467.3; 160 12422.7
    200 12443.6; 240 12482.8; 280 12551.2; 320 12559.1
    """
  expected = """
    center x         51
    center y        -22
    outer radius  12521
    inner radius  12478
    gap              43

    9 points, with a swing of 1.04 (at most 5 is accepted)
    certified by lines 3 (outer), 5 (inner), 8 (outer) and 1 (inner)

    2 outer contacts
    line  angle   radius  distance
       3     80  12507.8     12521
       8    280  12551.2     12521

    2 inner contacts
    line  angle   radius  distance
       1      0  12529.2     12478
       5    160  12422.7     12478

    """
  with_tool(() => {
    expect run_command("- -t 3 --decimals 0", input: unpacked(part))
      == CommandResult { stdout: expected }
  })
}

test "a report that has few enough places is left as it is" with scenarios {
  places = each(10, 11, 12)
  expected = """
    center x      -0.0292035488
    center y       0.0281994986
    outer radius  12.5043817515
    inner radius  12.4969282675
    gap            0.0074534840

    12 points, with a swing of 1.04 (at most 5 is accepted)
    certified by lines 5 (outer), 7 (inner), 9 (outer) and 11 (inner)

    2 outer contacts
    line  angle   radius       distance
       5    120  12.5434  12.5043817515
       9    240  12.4945  12.5043817515

    2 inner contacts
    line  angle   radius       distance
       7    180  12.5261  12.4969282675
      11    300  12.4579  12.4969282676

    """
  with_tool(() => {
    expect run_command("- -t 0.0003 --decimals {places}", input: unpacked(gauged))
      == CommandResult { stdout: expected }
  })
}

test "a limit is judged on the gap with all of its digits" with scenarios {
  (limit, verdict, exit_code) = each(("0.003", "over", u8(5)), ("0.00328", "within", u8(0)))
  part = """
    0 25.01398; 45 25.00225; 90 24.98972; 135 24.98477
    180 24.98938; 225 24.99737; 270 25.00711; 315 25.01491
    """
  report = """
    center x       0.0123
    center y      -0.0087
    outer radius  25.0017
    inner radius  24.9984
    gap            0.0033

    8 points, with a swing of 1.09 (at most 5 is accepted)
    certified by lines 1 (outer), 3 (inner), 5 (outer) and 7 (inner)

    2 outer contacts
    line  angle    radius  distance
       1      0  25.01398   25.0017
       5    180  24.98938   25.0017

    2 inner contacts
    line  angle    radius  distance
       3     90  24.98972   24.9984
       7    270  25.00711   24.9984

    """
  with_tool(() => {
    expect run_command("- -t 0.0003 --decimals 4 --limit {limit}", input: unpacked(part))
      == CommandResult { exit_code, stdout: "{report}\n{verdict} the limit of {limit}\n" }
  })
}

test "with a filter, both reports are shortened" with scenarios {
  part = """
    0 25.04878; 12 25.03330; 24 25.00741; 36 24.98529; 48 24.99687; 60 24.97514
    72 24.95294; 84 24.97935; 96 24.97452; 108 24.99558; 120 25.00346; 132 25.01216
    144 25.02359; 156 25.03779; 168 25.04301; 180 25.04458; 192 25.02977; 204 25.00471
    216 24.98354; 228 24.99614; 240 24.97547; 252 24.95431; 264 24.98170; 276 24.97775
    288 24.99954; 300 25.00799; 312 25.01705; 324 25.02864; 336 25.04277; 348 25.04770
    """
  expected = """
    center x       0.0021
    center y      -0.0014
    outer radius  25.0467
    inner radius  24.9536
    gap            0.0931

    30 points, with a swing of 1.01 (at most 5 is accepted)
    certified by lines 1 (outer), 7 (inner), 16 (outer) and 22 (inner)

    2 outer contacts
    line  angle    radius  distance
       1      0  25.04878   25.0467
      16    180  25.04458   25.0467

    2 inner contacts
    line  angle    radius  distance
       7     72  24.95294   24.9536
      22    252  24.95431   24.9536

    filtered at 5 undulations per revolution

    center x       0.0021
    center y      -0.0014
    outer radius  25.0413
    inner radius  24.9708
    gap            0.0705

    30 points, with a swing of 1.01 (at most 5 is accepted)
    certified by lines 15 (outer), 22 (inner), 30 (outer) and 7 (inner)

    2 outer contacts
    line  angle    radius  distance
      15    168  25.04301   25.0413
      30    348   25.0477   25.0413

    2 inner contacts
    line  angle    radius  distance
       7     72  24.95294   24.9708
      22    252  24.95431   24.9708

    """
  with_tool(() => {
    expect run_command("- -t 0.0003 --filter 5 --decimals 4", input: unpacked(part))
      == CommandResult { stdout: expected }
  })
}

test "the decimal places are a whole number from 0 to 12" with scenarios {
  places = each("13", "-1", "2.5", "four", "99999999999999999999", "")
  with_tool(() => {
    result = run_command("- -t 0.0003 --decimals {places}", input: unpacked(gauged))
    expect result.exit_code == 2 and result.stdout == "" and result.stderr.contains("--decimals")
  })
}

test "a tolerance can be too fine for the shortened digits" with scenarios {
  with_tool(() => {
    result = run_command("- -t 0.00005 --decimals 4", input: slight_oval)
    expect result.exit_code == 1
    expect result.stdout.contains(
      "\nA tolerance below 0.0003 is too fine for the printed digits.\n"
    )
  })
}

// The part may be of any size, from one that the last place dwarfs to one that loses a single
// place.
test "shortened reports are true of the points, and keep the verdict" (seed: u32) with scenarios {
  var rng = random.new(seed)
  (cutoff, places) = (rng.between(5, 9), rng.between(0, 12))
  unit = rng.choice([rng.between(-2, 9), rng.between(0, 4), rng.between(-9, 0)]) else never
  (size, step) = (10.0.powi(unit - places), 10.0.powi(-places))
  part = Part(rough_readings(cutoff, edit rng).map(((angle, radius)) => (angle, radius * size)))
  tolerance = step * (rng.choice([0.3, 1.1, 3.1, 50.0]) else never)
  limit = size * (rng.choice([1e-4, 0.001, 0.01]) else never)
  terms = Terms { tolerance, places, blur: size * 1e-12 + step * 1e-15, may_tie: true }
  command = "- -t {tolerance} --filter {cutoff} --limit {limit}"
  with_tool(() => {
    full = run_command(command, input: part.file)
    short = run_command("{command} --decimals {places}", input: part.file)
    expect (short.exit_code == 5) == (full.exit_code == 5)
    expect short.stdout.lines().last() == full.stdout.lines().last()

    before = read_both_reports(full.stdout, cutoff)
    after = read_both_reports(short.stdout, cutoff)
    expect short.exit_code == 5 or short.exit_code == u8(after[1].certificate is none)

    filtered = part.filtered_by_hand(before[0].zone, cutoff)
    expect_held(after[0].zone, filtered)
    for i, spots in [part.spots(), filtered] {
      expect_true_report(after[i], spots, terms)
      (long, zone) = (before[i].zone, after[i].zone)
      expect zone.x.is_near(long.x, step * 0.501) and zone.y.is_near(long.y, step * 0.501)
      expect zone.gap < long.gap + 3.5 * step
      expect after[i].spread == before[i].spread
    }
  })
}

test "a refusal is the same with fewer decimal places" with scenarios {
  input = each(
    "0 25.12345\n120 25\n240 25\n",
    "-60 1.9\n-20 1.06\n20 1.06\n60 1.9\n",
    "-60 2\n0 1\n45 1.4142135623730951\n60 2\n",
    "-54 24.7\n-44 25.5\n-5 24.9\n5 24.6\n44 25.0\n54 25.3\n",
    slight_oval,
  )
  with_tool(() => {
    plain = run_command("- -t 0.001 --filter 5", input: input)
    expect plain.exit_code == 3
    expect run_command("- -t 0.001 --filter 5 --decimals 0", input: input) == plain
  })
}

const lost_certificate = "This zone is certified without --decimals."

test "a certificate that --decimals loses to a repeated angle is pointed out" with scenarios {
  part = """
    0 150.0030; 45 150.0029; 90 150.0021; 135 150.0033; 180 150.0018
    225 150.0021; 270 150.0033; 315 150.0034; 360 149.9990
    """
  expected = """
    center x       -0.0014
    center y        0.0000
    outer radius  150.0045
    inner radius  150.0003
    gap             0.0042

    9 points, with a swing of 1.09 (at most 5 is accepted)
    not certified: no four contacts in different directions alternate between the circles
    This zone is certified without --decimals.

    2 outer contacts
    line  angle    radius  distance
       1      0   150.003  150.0044
       8    315  150.0034  150.0044

    2 inner contacts
    line  angle    radius  distance
       5    180  150.0018  150.0004
       9    360   149.999  150.0004

    """
  with_tool(() => {
    expect run_command("- -t 0.0003", input: unpacked(part)).exit_code == 0
    expect run_command("- -t 0.0003 --decimals 4", input: unpacked(part))
      == CommandResult { exit_code: 1, stdout: expected }
  })
}

test "a lost certificate is pointed out after a tolerance that's too fine" with scenarios {
  expected = """
    center x      -0.0292
    center y       0.0282
    outer radius  12.5044
    inner radius  12.4969
    gap            0.0075

    12 points, with a swing of 1.04 (at most 5 is accepted)
    not certified: no four contacts in different directions alternate between the circles
    A tolerance below 0.0003 is too fine for the printed digits.
    This zone is certified without --decimals.

    0 outer contacts

    0 inner contacts

    """
  with_tool(() => {
    expect run_command("- -t 0.00001 --decimals 4", input: unpacked(gauged))
      == CommandResult { exit_code: 1, stdout: expected }
  })
}

// A zone may be certified in full, once it's shortened, both ways or neither.
test "each report says just when --decimals cost its certificate" (seed: u32) with scenarios {
  var rng = random.new(seed)
  file = Part(rough_readings(5, edit rng)).file
  places = rng.between(0, 12)
  tolerance = 10.0.powi(-places) * (rng.choice([1e-9, 0.3, 0.7, 1.1, 3.1]) else never)
  command = "- -t {tolerance} --filter 5"
  with_tool(() => {
    full = run_command(command, input: file).stdout
    short = run_command("{command} --decimals {places}", input: file).stdout
    (before, after) = (read_both_reports(full, 5), read_both_reports(short, 5))
    expect not full.contains("--decimals")
    for i in 0..2 {
      is_lost = before[i].certificate is not none and after[i].certificate is none
      expect after[i].remarks.count(remark => remark == lost_certificate) == Int(is_lost)
    }
  })
}

test "the last of a repeated option counts" with scenarios {
  bore = """
    90 8.0121; -45 7.9932; 0 8.0064; 405 8.0117
    180 7.9953; 135 8.0041; -90 7.9846; 225 7.9859
    """
  expected = """
    center x      0.00555000000
    center y      0.01357597866
    outer radius  8.00086151797
    inner radius  7.99817790425
    gap           0.00268361372

    8 points, with a swing of 1.09 (at most 5 is accepted)
    certified by lines 5 (outer), 7 (inner), 3 (outer) and 4 (inner)

    2 outer contacts
    line  angle  radius       distance
       3      0  8.0064  8.00086151797
       5    180  7.9953  8.00086151797

    2 inner contacts
    line  angle  radius       distance
       4    405  8.0117  7.99817790426
       7    -90  7.9846  7.99817790426

    within the limit of 0.03

    """
  with_tool(() => {
    expect run_command("- -t 0.00001 --limit 0.001 --limit 0.03", input: unpacked(bore))
      == CommandResult { stdout: expected }
  })
}

test "a zone that isn't certified still gets its verdict" with scenarios {
  expected = """
    center x       0.0000000000
    center y       0.0000000000
    outer radius  25.0020000001
    inner radius  24.9999999999
    gap            0.0020000002

    4 points, with a swing of 1.42 (at most 5 is accepted)
    not certified: no four contacts in different directions alternate between the circles
    A tolerance below 0.0000000003 is too fine for the printed digits.

    0 outer contacts

    0 inner contacts

    over the limit of 0.001

    """
  with_tool(() => {
    expect run_command("- -t 0.00000000001 --limit 0.001", input: slight_oval)
      == CommandResult { exit_code: 5, stdout: expected }
  })
}

test "a shortened report keeps its warning, and may pass with a gap that looks too wide"
    with scenarios {
  part = "0 25.002\n110 25\n180 25.002\n270 25\n"
  expected = """
    center x       0.0000
    center y       0.0000
    outer radius  25.0021
    inner radius  24.9999
    gap            0.0022

    4 points, with a swing of 1.44 (at most 5 is accepted)
    warning: a stretch of 110.0 degrees wasn't measured, so the whole part may be less round
    certified by lines 1 (outer), 2 (inner), 3 (outer) and 4 (inner)

    2 outer contacts
    line  angle  radius  distance
       1      0  25.002   25.0020
       3    180  25.002   25.0020

    2 inner contacts
    line  angle  radius  distance
       2    110      25   25.0000
       4    270      25   25.0000

    within the limit of 0.002

    """
  with_tool(() => {
    expect run_command("- -t 0.0003 --decimals 4 --limit 0.002", input: part)
      == CommandResult { stdout: expected }
  })
}
