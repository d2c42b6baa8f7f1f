// The second report that --filter adds, and its refusals.
import random
import server/scenarios { CommandResult, run_command }
import ./helpers/judge { Terms, expect_held, expect_true_report }
import ./helpers/parts { Part, rough_readings }
import ./helpers/printed { read_both_reports }
import ./helpers/tool { refused, unpacked, with_tool }

const specked = """
  0 25.0387; 10 25.0391; 20 25.0387; 30 25.0373; 40 25.0348; 50 25.0312
  60 25.0327; 70 25.0216; 80 25.0160; 90 25.0092; 100 25.0029; 110 24.9963
  120 24.9894; 130 24.9825; 140 24.9769; 150 24.9715; 160 24.9670; 170 24.9631
  180 24.9607; 190 24.9594; 200 24.9592; 210 24.9610; 220 24.9634; 230 24.9674
  240 24.9721; 250 24.9778; 260 24.9842; 270 24.9911; 280 24.9978; 290 25.0053
  300 25.0124; 310 25.0190; 320 25.0245; 330 25.0300; 340 25.0339; 350 25.0364
  """

fn too_sparse(cutoff: Int, spacing: Str, line: Int) -> CommandResult {
  refused([
    "the readings are too sparse for --filter {cutoff}.",
    "Each needs a different angle within {spacing} degrees of its own, and line {line} has none.",
    "Measure at more angles, or filter at a lower N.",
  ])
}

test "a filter is a whole number from 5 to 5000" with scenarios {
  cutoff = each("4", "5001", "-6", "6.5", "six", "")
  with_tool(() => {
    result = run_command("- -t 0.000001 --filter {cutoff}", input: unpacked(specked))
    expect result.exit_code == 2 and result.stdout == "" and result.stderr.contains("--filter")
  })
}

test "a filter adds a second report, and the limit judges that one" with scenarios {
  expected = """
    center x       0.0386427810
    center y       0.0117111606
    outer radius  25.0032516913
    inner radius  24.9973993761
    gap            0.0058523152

    36 points, with a swing of 1.01 (at most 5 is accepted)
    certified by lines 7 (outer), 8 (inner), 31 (outer) and 6 (inner)

    2 outer contacts
    line  angle   radius       distance
       7     60  25.0327  25.0032516912
      31    300  25.0124  25.0032516912

    2 inner contacts
    line  angle   radius       distance
       6     50  25.0312  24.9973993762
       8     70  25.0216  24.9973993762

    filtered at 6 undulations per revolution

    center x       0.0386867333
    center y       0.0096354115
    outer radius  25.0013112516
    inner radius  24.9991114704
    gap            0.0021997812

    36 points, with a swing of 1.01 (at most 5 is accepted)
    certified by lines 7 (outer), 21 (inner), 32 (outer) and 4 (inner)

    2 outer contacts
    line  angle   radius       distance
       7     60  25.0327  25.0013112515
      32    310   25.019  25.0013112515

    2 inner contacts
    line  angle   radius       distance
       4     30  25.0373  24.9991114705
      21    200  24.9592  24.9991114705

    within the limit of 0.003

    """
  with_tool(() => {
    expect run_command("- -t 0.000001 --filter 6 --limit 0.003", input: unpacked(specked))
      == CommandResult { stdout: expected }
  })
}

test "a part with a keyway is filtered from its own center" with scenarios {
  shaft = """
    angle,radius; 0,12.3646; 10,12.6275; 20,12.8874; 30,13.1380; 40,13.3706
    50,13.5766; 60,13.7481; 70,13.8799; 80,13.9649; 90,14.0001; 100,13.9847
    150,13.2234; 160,12.9772; 170,12.7181; 180,12.4540; 190,12.1965; 200,11.9496
    210,11.7216; 220,11.5181; 230,11.3433; 240,11.2019; 250,11.0957; 260,11.0270
    270,10.9998; 280,11.0121; 290,11.0645; 300,11.1565; 310,11.2864; 320,11.4507
    330,11.6460; 340,11.8675; 350,12.1093; 360,12.3648
    """
  expected = """
    center x      -0.0463534994
    center y       1.4992177001
    outer radius  12.5020530407
    inner radius  12.4978936383
    gap            0.0041594024

    33 points, with a swing of 1.07 (at most 5 is accepted)
    certified by lines 12 (outer), 16 (inner), 22 (outer) and 8 (inner)

    2 outer contacts
    line  angle   radius       distance
      12    100  13.9847  12.5020530406
      22    240  11.2019  12.5020530406

    2 inner contacts
    line  angle   radius       distance
       8     60  13.7481  12.4978936384
      16    180   12.454  12.4978936384

    filtered at 5 undulations per revolution

    center x      -0.0465301859
    center y       1.4990653255
    outer radius  12.5014897650
    inner radius  12.4984568030
    gap            0.0030329620

    33 points, with a swing of 1.07 (at most 5 is accepted)
    certified by lines 12 (outer), 27 (inner), 33 (outer) and 7 (inner)

    2 outer contacts
    line  angle   radius       distance
      12    100  13.9847  12.5014897650
      33    350  12.1093  12.5014897649

    2 inner contacts
    line  angle   radius       distance
       7     50  13.5766  12.4984568031
      27    290  11.0645  12.4984568031

    """
  with_tool(() => {
    scenarios.write_file("shaft.csv", unpacked(shaft))
    expect run_command("shaft.csv -t 0.000001 --filter 5") == CommandResult { stdout: expected }
  })
}

test "an arc can be filtered, with its angles just as far apart as they may be" with scenarios {
  arc = """
    -60.1 40.0132; -57.7 40.0126; -55.3 40.0121; -52.9 40.0112; -50.5 40.0096; -48.1 40.0092
    -45.7 40.0088; -43.3 40.0080; -40.9 40.0075; -38.5 40.0074; -36.1 40.0057; -33.7 40.0055
    -31.3 40.0051; -28.9 40.0044; -26.5 40.0040; -24.1 40.0039; -21.7 40.0037; -19.3 40.0023
    -16.9 40.0025; -14.5 40.0020; -12.1 40.0010; -9.7 40.0007; -7.3 39.9997; -4.9 39.9988
    -2.5 39.9979; -0.1 39.9976; 2.3 39.9962; 4.7 39.9957; 7.1 39.9949; 9.5 39.9936
    11.9 39.9931; 14.3 39.9921; 16.7 39.9907; 19.1 39.9895; 21.5 39.9877; 23.9 39.9867
    26.3 39.9862; 28.7 39.9856; 31.1 39.9851; 33.5 39.9840; 35.9 39.9832; 38.3 39.9812
    40.7 39.9823; 43.1 39.9807; 45.5 39.9806; 47.9 39.9809; 50.3 39.9805; 52.7 39.9800
    55.1 39.9797; 57.5 39.9806; 59.9 39.9800; 62.3 39.9797; 64.7 39.9809; 67.1 39.9808
    69.5 39.9805; 71.9 39.9809; 74.3 39.9809; 76.7 39.9815; 79.1 39.9822; 81.5 39.9816
    83.9 39.9822; 86.3 39.9826; 88.7 39.9825; 91.1 39.9825; 93.5 39.9830; 95.9 39.9822
    98.3 39.9828; 100.7 39.9831; 103.1 39.9835; 105.5 39.9829; 107.9 39.9832; 110.3 39.9831
    112.7 39.9827; 115.1 39.9837; 117.5 39.9838; 119.9 39.9840
    """
  expected = """
    center x      -0.0051813221
    center y      -0.0198584292
    outer radius  40.0027515884
    inner radius  39.9975759309
    gap            0.0051756575

    76 points, with a swing of 2.01 (at most 5 is accepted)
    warning: a stretch of 180.0 degrees wasn't measured, so the whole part may be less round
    certified by lines 62 (outer), 5 (inner), 26 (outer) and 42 (inner)

    2 outer contacts
    line  angle   radius       distance
      26   -0.1  39.9976  40.0027515883
      62   86.3  39.9826  40.0027515884

    2 inner contacts
    line  angle   radius       distance
       5  -50.5  40.0096  39.9975759310
      42   38.3  39.9812  39.9975759310

    filtered at 25 undulations per revolution

    center x      -0.0049308576
    center y      -0.0195207261
    outer radius  40.0021753179
    inner radius  39.9980509303
    gap            0.0041243876

    76 points, with a swing of 2.01 (at most 5 is accepted)
    warning: a stretch of 180.0 degrees wasn't measured, so the whole part may be less round
    certified by lines 62 (outer), 6 (inner), 26 (outer) and 43 (inner)

    2 outer contacts
    line  angle   radius       distance
      26   -0.1  39.9976  40.0021753178
      62   86.3  39.9826  40.0021753178

    2 inner contacts
    line  angle   radius       distance
       6  -48.1  40.0092  39.9980509304
      43   40.7  39.9823  39.9980509304

    over the limit of 0.003

    """
  with_tool(() => {
    expect run_command("- -t 0.000001 --limit 0.003 --filter 25", input: unpacked(arc))
      == CommandResult { exit_code: 5, stdout: expected }
  })
}

test "the second report is true of the filtered points, and decides the exit code" (seed: u32)
    with scenarios {
  var rng = random.new(seed)
  cutoff = rng.between(5, 14)
  part = Part(rough_readings(cutoff, edit rng))

  // The finest tolerance often certifies just one of the zones.
  tolerance = rng.choice([1.2e-10, 1e-6, 1.0]) else never
  limit = rng.choice([1e-4, 0.001, 0.01]) else never
  with_tool(() => {
    result = run_command("- -t {tolerance} --filter {cutoff} --limit {limit}", input: part.file)
    [first, second] = read_both_reports(result.stdout, cutoff)
    expect first.text == run_command("- -t {tolerance}", input: part.file).stdout
    expect second.zone.gap < first.zone.gap + 4.5e-10

    filtered = part.filtered_by_hand(first.zone, cutoff)
    expect_held(first.zone, filtered)
    expect_true_report(second, filtered, Terms {
      tolerance,
      places: 10,
      blur: 1e-12,
      may_tie: true,
    })

    is_over = second.zone.gap > limit + 4.5e-10
    expect result.exit_code == if is_over { 5 } else { u8(second.certificate is none) }
  })
}

test "sparse readings aren't filtered" with scenarios {
  sparse = """
    0 25.0387; 10 25.0391; 20 25.0387; 30 25.0373; 40 25.0348; 50 25.0312
    60 25.0327; 70 25.0216; 80 25.0160; 90 25.0092; 170 24.9631; 180 24.9607
    130 25.01; 190 24.9594; 200 24.9592; 210 24.9610; 220 24.9634; 230 24.9674
    240 24.9721; 250 24.9778; 260 24.9842; 270 24.9911; 280 24.9978; 290 25.0053
    300 25.0124; 310 25.0190; 320 25.0245; 330 25.0300; 340 25.0339; 350 25.0364
    490 25.01
    """
  with_tool(() => {
    expect run_command("- -t 0.000001 --filter 6", input: unpacked(sparse))
      == too_sparse(6, "10", 13)
    expect run_command("- -t 1 --filter 7", input: unpacked(specked))
      == too_sparse(7, "8.571428", 1)
    expect run_command("oval -t 1 --filter 5000 --limit 9") == too_sparse(5000, "0.012", 3)
  })
}

test "a file's other refusals come before that one" with scenarios {
  input = each(
    "0 25\n120 25\n240 25\n360 25.001\n",
    "0 5\n30 5\n45 5\n90 5\n",
    "-60 1.9\n-20 1.06\n20 1.06\n60 1.9\n",
    "-60 2\n0 1\n45 1.4142135623730951\n60 2\n",
  )
  with_tool(() => {
    plain = run_command("- -t 0.0001", input: input)
    expect plain.exit_code == 3
    expect run_command("- -t 0.0001 --filter 50 --limit 0.003", input: input) == plain
  })
}

test "a refusal of the filtered points says so, and prints neither zone" with scenarios {
  input = "-54 24.7\n-44 25.5\n-5 24.9\n5 24.6\n44 25.0\n54 25.3\n"
  with_tool(() => {
    expect run_command("- -t 0.001", input: input).exit_code == 0
    expect run_command("- -t 0.001 --filter 5", input: input) == refused([
      "after the points were filtered at 5 undulations per revolution:",
      "seen from the best center, the points cover too little of the circle.",
      "The widest unmeasured stretch is 254.9 degrees.",
      "A measuring error could swing the center by 5.15 times its own size, and at most 5 is accepted.",
      "The radii run from 24.6 (line 4) to 25.5 (line 2). Check those readings first.",
      "Measure at more angles, spread around the part.",
    ])
  })
}
