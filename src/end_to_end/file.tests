// What the command reads in a file, and what it calls a bad line.
import server/scenarios { CommandResult, run_command }
import ./helpers/tool { slight_oval, with_tool }

test "a spreadsheet's export is read, with its angles in any order" with scenarios {
  rows = [
    "\u{feff}# bore 7",
    "",
    "Angle (deg),Radius (mm)",
    "90 , 8.0121",
    "-45 , 7.9932",
    "0 , 8.0064",
    "405 , 8.0117 # again",
    "180 , 7.9953",
    "135 , 8.0041",
    "-90 , 7.9846",
    "225 , 7.9859",
  ]
  expected = """
    center x      0.00555000000
    center y      0.01357597866
    outer radius  8.00086151797
    inner radius  7.99817790425
    gap           0.00268361372

    8 points, with a swing of 1.09 (at most 5 is accepted)
    certified by lines 8 (outer), 10 (inner), 6 (outer) and 7 (inner)

    2 outer contacts
    line  angle  radius       distance
       6      0  8.0064  8.00086151797
       8    180  7.9953  8.00086151797

    2 inner contacts
    line  angle  radius       distance
       7    405  8.0117  7.99817790426
      10    -90  7.9846  7.99817790426

    """
  with_tool(() => {
    scenarios.write_file("bore.csv", rows.join("\r\n") + "\r\n")
    expect run_command("bore.csv --tolerance 0.00001") == CommandResult { stdout: expected }
  })
}

test "a heading in degrees is skipped" with scenarios {
  part = "0,25.002\n100.04,25\n180,25.002\n270,25\n"
  with_tool(() => {
    result = run_command("- -t 0.0003", input: "ANGLES in [°],Radius (mm)\n{part}")
    expect result.exit_code == 0 and result == run_command("- -t 0.0003", input: "\n{part}")
  })
}

test "a heading with another unit of angle is a bad line" with scenarios {
  heading = each("angle (gon)", "angle (гон)", "Angle (′)", "angle_mdeg", "angle (deg.min)")
  part = "{heading},radius\n0,25.02\n100,25\n200,24.98\n300,25\n50,25.0141\n"
  reason = "a heading can't have a digit in it, or give the angle in any unit but degrees"
  with_tool(() => {
    expect run_command("- -t 0.0003 --limit 0.003", input: part)
      == CommandResult { exit_code: 2, stderr: "roundness: line 1: {reason}\n" }
  })
}

test "a file that's there twice is a bad line at its second heading" with scenarios {
  with_tool(() => {
    expect run_command("- -t 0.0003", input: "angle,radius\n{slight_oval}".repeat(2))
      == CommandResult {
        exit_code: 2,
        stderr: "roundness: line 6: the angle isn't a finite number\n",
      }
  })
}

test "a reading after a comment's lone carriage return isn't lost without a word" with scenarios {
  (input, line) = each(
    ("0 1 # a\r45 2\n90 1\n180 1\n270 1\n", 1),
    ("0 25.002\n90 25 # wiped\r135 25.02\n180 25.002\n270 25\n", 2),
  )
  reason =
    "there's a line break inside it, such as a lone carriage return. End lines with LF or CR LF"
  with_tool(() => {
    expect run_command("- -t 0.0003", input: input)
      == CommandResult { exit_code: 2, stderr: "roundness: line {line}: {reason}\n" }
  })
}

test "a number that can't be held is a bad line, and the message gives the limit" with scenarios {
  (input, reason) = each(
    (
      "0 9.002\n3600000090.0000002 9\n180 9.2\n270 9\n",
      "an angle above 10,000 or below -10,000 can't have more than 15 significant digits",
    ),
    (
      "# too small to hold\n0 1e-320\n90 1.0001e-320\n180 1e-320\n270 1.0001e-320\n",
      "the radius is below 1e-300, which is the smallest that's accepted",
    ),
  )
  with_tool(() => {
    expect run_command("- -t 0.0001", input: input)
      == CommandResult { exit_code: 2, stderr: "roundness: line 2: {reason}\n" }
  })
}

test "a long angle that's small, or only padded with zeros, is still measured" with scenarios {
  input = "0 25.002\n9810.0000000000001 25\n36000180 25.002\n36000270.000000000000 25\n"
  expected = """
    center x       0.0000000000
    center y       0.0000000000
    outer radius  25.0020000001
    inner radius  24.9999999999
    gap            0.0020000002

    4 points, with a swing of 1.42 (at most 5 is accepted)
    certified by lines 1 (outer), 2 (inner), 3 (outer) and 4 (inner)

    2 outer contacts
    line     angle  radius       distance
       1         0  25.002  25.0020000000
       3  36000180  25.002  25.0020000000

    2 inner contacts
    line     angle  radius       distance
       2      9810      25  25.0000000000
       4  36000270      25  25.0000000000

    """
  with_tool(() => {
    expect run_command("- -t 0.0001", input: input) == CommandResult { stdout: expected }
  })
}
