// roundness FILE --tolerance T
import cli
import io
import ./evaluation { Tolerance, evaluate }
import ./readings
import ./report

// Finds the thinnest ring that holds a part's measured points. Each line of FILE has an angle in
// degrees and a radius. Exits with 0 if the result is certified, 1 if it isn't, 2 for bad input,
// 3 if the angles are too few or too poorly spread, and 4 if the report can't be written.
data Options {
  file: cli.FileOrDash,  // the measurements, or - for standard input
  tolerance: Tolerance,  // how near a circle a contact is, in the radii's unit
}

Options is cli.Cli { file as "FILE", tolerance as "-t --tolerance T" }

table Exit      | code: u8 {
  certified     | 0
  not_certified | 1
  bad_input     | 2
  refused       | 3
  output_lost   | 4
}

fn main() -> u8 {
  // All of the input is parsed, and all of its readings are evaluated, with the user's tolerance.
  claim before readings.parse(bytes) {
    any io.Reader.read_all(_, _) returned all { bytes == all }
  }

  claim before evaluate(given, tolerance) {
    any readings.parse(_) returned parsed { identical(given, parsed) }
      and any cli.read<Options>(_, _, _, _, _) returned asked {
        identical(tolerance, asked.tolerance)
      }
  }

  // The only report is of that evaluation, so there's none after a refusal.
  claim before report.describe(described, given) {
    any evaluate(evaluated, _) returned answer {
      identical(described, answer) and identical(given, evaluated)
    }
  }

  claim before io.write_stdout(bytes) {
    any report.describe(_, _) returned text { bytes == text.bytes }
  }

  claim never uses Stdout except [cli.read, cli.report, io.write_stdout]

  // Once the command line is accepted, exit code 0 means that a certified report was written.
  claim if result == 0 {
    cli.read<Options> failed _
      or (io.write_stdout returned _
        and any evaluate(_, _) returned answer { answer.certificate is not none })
  }

  // A refusal is explained, and has its own exit code.
  claim evaluate never failed or (result == 3 and report.explain called and io.print_error called)

  options = cli.read<Options>("roundness") catch e { return cli.report(e) }
  input = io.reader_or_stdin(options.file.path()).read_all() catch e {
    return io.report(Exit.bad_input.code, "roundness: {e}")
  }

  measured = readings.parse(input) catch e {
    return io.report(Exit.bad_input.code, "roundness: line {e.line}: {e.problem.message}")
  }

  found = evaluate(measured, options.tolerance) catch refusal {
    io.print_error("roundness: refused: {report.explain(refusal, measured)}")
    return Exit.refused.code
  }

  io.write_stdout(report.describe(found, measured)) catch e {
    return io.report(Exit.output_lost.code, "roundness: the report is incomplete: {e}")
  }

  if found.certificate is none { Exit.not_certified.code } else { Exit.certified.code }
}
