// The command line, and output that's lost. The rest of the command's tests are in end_to_end/,
// with a file for each topic.
import server/scenarios { CommandResult, run_command, start_command }
import ./end_to_end/helpers/tool { unpacked, with_tool }

test "bad input exits with 2" with scenarios {
  with_tool(() => {
    expect run_command("x -t 1")
      == CommandResult { exit_code: 2, stderr: "roundness: \"x\": no such file or folder\n" }
    expect run_command("- -t 1", input: "0 5\n\n90 -5\n") == CommandResult {
      exit_code: 2,
      stderr: "roundness: line 3: the radius isn't a finite number above zero\n",
    }

    for arguments in ["oval", "oval -t 0", "oval -t -1", "oval -t nan", "-t 1"] {
      expect run_command(arguments).exit_code == 2
    }
  })
}

test "a report that's lost isn't passed off as certified" with scenarios {
  with_tool(() => {
    process = start_command("oval -t 1")
    process.close_output()
    expect process.wait_for_exit(1m) == 4
  })
}

test "the last of a repeated option counts" with scenarios {
  bore = """
    90 8.0121; -45 7.9932; 0 8.0064; 405 8.0117
    180 7.9953; 135 8.0041; -90 7.9846; 225 7.9859
    """
  expected = """
    center x      0.00555000000
    center y      0.01357597866
    outer radius  8.00086151797
    inner radius  7.99817790425
    gap           0.00268361372

    8 points, with a swing of 1.09 (at most 5 is accepted)
    certified by lines 5 (outer), 7 (inner), 3 (outer) and 4 (inner)

    2 outer contacts
    line  angle  radius       distance
       3      0  8.0064  8.00086151797
       5    180  7.9953  8.00086151797

    2 inner contacts
    line  angle  radius       distance
       4    405  8.0117  7.99817790426
       7    -90  7.9846  7.99817790426

    within the limit of 0.03

    """
  with_tool(() => {
    expect run_command("- -t 0.00001 --limit 0.001 --limit 0.03", input: unpacked(bore))
      == CommandResult { stdout: expected }
  })
}
