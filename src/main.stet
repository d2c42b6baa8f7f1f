// roundness FILE --tolerance T
import cli
import io
import ./evaluation { Tolerance, evaluate }
import ./readings
import ./report

// Finds the thinnest ring that holds a part's measured points. Each line of FILE has an angle in
// degrees and a radius. Exits with 0 if the result is certified, 1 if it isn't, 2 for bad input,
// 3 if the points are too poorly spread, and 4 if the report can't be written.
data Options {
  file: cli.FileOrDash,  // the measurements, or - for standard input
  tolerance: Tolerance,  // how near a circle a contact is, in the radii's unit
}

Options is cli.Cli { file as "FILE", tolerance as "-t --tolerance T" }

table Exit      | code: u8 {
  certified     | 0
  not_certified | 1
  bad_input     | 2
  refused       | 3
  output_lost   | 4
}

fn main() -> u8 {
  options = cli.read<Options>("roundness") catch e { return cli.report(e) }
  input = io.reader_or_stdin(options.file.path()).read_all() catch e {
    return io.report(Exit.bad_input.code, "roundness: {e}")
  }

  measured = readings.parse(input) catch e {
    return io.report(Exit.bad_input.code, "roundness: line {e.line}: {e.problem.message}")
  }

  found = evaluate(measured, options.tolerance) catch refusal {
    io.print_error("roundness: refused: {report.explain(refusal)}")
    return Exit.refused.code
  }

  io.write_stdout(report.describe(found, measured)) catch e {
    return io.report(Exit.output_lost.code, "roundness: the report is incomplete: {e}")
  }

  if found.certificate is none { Exit.not_certified.code } else { Exit.certified.code }
}
