// The verdict that --limit adds.
import server/scenarios { CommandResult, run_command, start_command }
import ./helpers/tool { slight_oval, with_tool }

test "a limit is a finite number above zero" with scenarios {
  limit = each("0", "-1", "nan", "inf", "1e999", "1mm", "")
  with_tool(() => {
    result = run_command("oval -t 1 --limit {limit}")
    expect result.exit_code == 2 and result.stdout == "" and result.stderr.contains("--limit")
  })
}

test "a limit ends the report with a verdict, and a part that's over exits with 5" with scenarios {
  (limit, verdict, exit_code) = each(
    ("0.0020", "within the limit of 0.002", u8(0)),
    ("0.0019999998", "within the limit of 0.0019999998", u8(0)),
    ("0.0019999997", "over the limit of 0.0019999997", u8(5)),
  )
  report = """
    center x       0.0000000000
    center y       0.0000000000
    outer radius  25.0020000001
    inner radius  24.9999999999
    gap            0.0020000002

    4 points, with a swing of 1.42 (at most 5 is accepted)
    certified by lines 1 (outer), 2 (inner), 3 (outer) and 4 (inner)

    2 outer contacts
    line  angle  radius       distance
       1      0  25.002  25.0020000000
       3    180  25.002  25.0020000000

    2 inner contacts
    line  angle  radius       distance
       2     90      25  25.0000000000
       4    270      25  25.0000000000

    """
  with_tool(() => {
    expect run_command("- -t 0.0001 --limit {limit}", input: slight_oval)
      == CommandResult { exit_code, stdout: "{report}\n{verdict}\n" }
  })
}

test "a zone that isn't certified still gets its verdict" with scenarios {
  expected = """
    center x       0.0000000000
    center y       0.0000000000
    outer radius  25.0020000001
    inner radius  24.9999999999
    gap            0.0020000002

    4 points, with a swing of 1.42 (at most 5 is accepted)
    not certified: no four contacts in different directions alternate between the circles
    A tolerance below 0.0000000003 is too fine for the printed digits.

    0 outer contacts

    0 inner contacts

    over the limit of 0.001

    """
  with_tool(() => {
    expect run_command("- -t 0.00000000001 --limit 0.001", input: slight_oval)
      == CommandResult { exit_code: 5, stdout: expected }
  })
}

test "being over the limit outranks the certificate, and lost output outranks both" with scenarios {
  with_tool(() => {
    expect run_command("oval -t 1e-15 --limit 1").exit_code == 1
    expect run_command("oval -t 1e-15 --limit 0.9").exit_code == 5

    process = start_command("oval -t 1 --limit 0.9")
    process.close_output()
    expect process.wait_for_exit(1m) == 4
  })
}
