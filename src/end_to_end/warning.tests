// The warning of a stretch that wasn't measured.
import random
import server/scenarios { CommandResult, run_command }
import ./helpers/parts { Part, Spot, rough_readings }
import ./helpers/printed { PrintedZone, number, read_both_reports }
import ./helpers/tool { unpacked, with_tool }

fn stretch_warning(degrees: Str) -> Text {
  "warning: a stretch of {degrees} degrees wasn't measured, so the whole part may be less round"
}

// Tries every pair of points, to find how far each one is from the next, going counterclockwise.
fn widest_stretch(spots: [Spot], zone: PrintedZone) -> F64 {
  bearings = spots.map(spot => spot.bearing(zone))
  stretches = bearings.filter_map(from => {
    bearings.map(to => (to - from).floor_mod(360.0)).filter(arc => arc > 0.0).min()
  })

  stretches.max() else never
}

test "a run that stopped early still passes, but with a warning" with scenarios {
  arc = """
    0 24.99948; 10 25.00121; 20 25.00280; 30 25.00405; 40 25.00481; 50 25.00499
    60 25.00457; 70 25.00360; 80 25.00219; 90 25.00052; 100 24.99879; 110 24.99720
    """
  expected = """
    center x       0.0098240057
    center y       0.0108731733
    outer radius  24.9903459227
    inner radius  24.9896487576
    gap            0.0006971651

    12 points, with a swing of 4.73 (at most 5 is accepted)
    warning: a stretch of 249.9 degrees wasn't measured, so the whole part may be less round
    certified by lines 6 (outer), 10 (inner), 12 (outer) and 2 (inner)

    2 outer contacts
    line  angle    radius       distance
       6     50  25.00499  24.9903459226
      12    110   24.9972  24.9903459227

    2 inner contacts
    line  angle    radius       distance
       2     10  25.00121  24.9896487577
      10     90  25.00052  24.9896487577

    within the limit of 0.003

    """
  with_tool(() => {
    expect run_command("- -t 0.000001 --limit 0.003", input: unpacked(arc))
      == CommandResult { stdout: expected }
  })
}

test "a stretch is rounded to a tenth of a degree before it's judged" with scenarios {
  certified = "certified by lines 1 (outer), 2 (inner), 3 (outer) and 4 (inner)"
  with_tool(() => {
    for angle in [100.0, 100.04, 100.06, 100.1] {
      result = run_command("- -t 0.0003", input: "0 25.002\n{angle} 25\n180 25.002\n270 25\n")
      warning = if angle > 100.05 { "{stretch_warning("100.1")}\n" } else { "" }
      expect result.exit_code == 0
      expect result.stdout.contains("swing of 1.42 (at most 5 is accepted)\n{warning}{certified}\n")
    }
  })
}

// The missing stretch may be anywhere, and may look wider or narrower from the measuring origin.
test "each report warns just if over 100 degrees weren't measured" (seed: u32) with scenarios {
  var rng = random.new(seed)
  (start, missing) = (rng.float() * 360.0, F64(rng.between(70, 130)))
  readings = rough_readings(5, edit rng)
  part = Part(readings.filter(((angle, _)) => (angle - start).floor_mod(360.0) > missing))
  options = rng.choice(["-t 1e-15", "-t 3 --decimals 0", "-t 0.01 --limit 1e-9"]) else never
  with_tool(() => {
    full = run_command("- --filter 5 -t 0.001", input: part.file)
    if full.exit_code == 3 { return }  // Too little was left of an arc, so there's no report.

    reports = read_both_reports(full.stdout, 5)
    others = read_both_reports(run_command("- --filter 5 {options}", input: part.file).stdout, 5)
    for i, spots in [part.spots(), part.filtered_by_hand(reports[0].zone, 5)] {
      stretch = widest_stretch(spots, reports[i].zone).to_fixed(1)
      for report in [reports[i], others[i]] {
        if number(stretch) > 100.0 {
          expect report.warning == stretch_warning(stretch)
        } else {
          expect not report.text.contains("warning")
        }
      }
    }
  })
}
